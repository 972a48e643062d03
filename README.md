# The Yawns Have It

This is a one-button game in HTML and SVG. At an endless conference of invented nations, the
nearsighted chair counts every stretching arm as a vote in favor. You're the junior clerk, and all
you can do is yawn. Your yawn spreads from delegate to delegate, so time it to pass the useful
clauses and not the ridiculous ones, and then take the treaty home.

Each day has an agenda, and its time moves in *beats*, which last three quarters of a second at the
usual pace. Each motion is put to the vote in its own beat. One attempt at a day is a *sitting*,
which opens with a *briefing* and ends with the *minutes*. A pause is called a *recess*.

## Win the first day

Run `stet run`, and open http://127.0.0.1:8080. The chart under the hall is your *notes*, with a
green column for each useful vote and a red one for each ridiculous one. Its purple *sketch* shows
whose arms one more yawn would raise, and the number under the notes is that yawn's beat.

1. Press → six times, and then Y, to pencil in a *mark* in beat 6.
2. Press → fifteen more times, and Y again. The page says "The plan is worth +5 of 5".
3. Press S to skip to beat 4, and Space to start the clock. When the number is 6, press Space to
   yawn.
4. Press S to skip to beat 19, and Space to start the clock. When the number is 21, yawn again.
5. Press S to skip to the end. The minutes say "A triumph of diplomacy", and your treaty has "The
   war shall be called off." and "All prisoners shall be sent home."

The big button does what Space does. If you miss a beat, B takes you back. P pauses, R restarts, H
shows a hint and M turns the sound off. Point at a nation's name, or tap it, for its habits.

## What is proved, and what is only tested

The brief's three rules are proved for any delegates, agenda and yawns. A file that's named without
a folder is in site/src/rules.

1. **A delegate catches a yawn only from someone in view, and only when no longer immune.** That
   someone was being watched and was yawning just then, with no newspaper in the way. Nobody who
   could catch a yawn is spared, every yawn keeps its nation's timing, and a delegate is alert just
   when they aren't about to yawn, yawning or immune (room.stet and nations.stet).
2. **Each vote counts exactly the arms raised when it's called.** Those in favor are just those who
   are stretching in that beat, and nothing later changes who they were. A motion passes just when
   it has the arms that it needs, including those of any nations that must *second* it. The missing
   seconders are just those whose arms were down (votes.stet and sitting.stet).
3. **The treaty contains every passed clause, with later amendments applied in order.** A day has an
   article for each clause that passed, in order, with the amendments that passed later that day.
   Only a later rewording takes an amendment's words away, and no words come from a motion that
   failed (treaty.stet, sitting.stet and papers/chapters.stet).

These must always hold too, and are proved:

- If the clerk yawns in just the plan's beats, every vote and the day's worth come out as planned
  (`a_plan_comes_true`). That the notes show this is only tested.
- However the clock is wound, the delegates' moods, the votes and the articles are what the
  remaining yawns would give in an unbroken sitting (`only_the_yawns_matter`). That each yawn is
  caught from the same person is only tested.
- From a day's last vote on, replaying its yawns gives the articles that the clerk saw passed
  (`a_save_gives_its_treaty`), and each saved day is replayed with its own yawns (diary.stet).
- A finished day keeps its best attempt. Only one that's worth more changes the articles that the
  day gave the treaty, unless the browser loses its saves. Finishing a day opens the next, and none
  beyond it (diary.stet).
- The articles are numbered from 1 with no gaps, and the treaty's worth is the sum of its days'
  worths, with reaffirmed articles counted (papers/chapters.stet).
- On every day, the votes come in the agenda's order and before the adjournment, and no nation has
  two seats (conference.stet).

These must always hold, and are only tested:

- Once a day's last vote is called, even by Skip, that attempt or one at least as good is in the
  treaty, and is saved or the player is told that it isn't.
- Every old save gives each day the same articles as ever. Only yawns are saved, so a change to a
  day, a nation or the generator would rewrite people's treaties. rules/old_saves.tests pins those.
- The file that's taken home has the same chapters, articles, numbers and notes as the fair copy.
- A pen's taps and drags do just what a finger's would.
- A click on the chart changes no mark but the one in the beat that's clicked.
- No notice ever keeps you from pressing the big button.

In the next section, an item is proved as far as the word *(proved)*, and all the rest is only
tested. The proofs cover what the rules work out, and not what the page does with it. So running the
clock, passing on the buttons, saving, and all that's drawn, printed or heard are only tested. So
are the stars, finding the signatories and the amendments to show, and the three `tested claim`s in
site/src/game.stet.

The proofs take each nation's habits and each day's contents as given. They also rely on two things
that are only tested: adding up what an article and a day are worth, and writing an article as a
sentence. They don't rule out a panic while a day is made up, replayed or wound back, though a
replay is proved to end. No rule rests on a check at run time.

## The rules in full

### Days and yawns

- The first eight days are written by hand, and bring in two-armed stretchers, seconders,
  amendments, newspapers and a yawn that goes round forever. Each later day is made up from its
  number.
- The clerk has no vote, and gets two or three yawns a day. Following the hint wins the best treaty
  that the agenda allows. Each amendment follows its one clause, and each nation that's watched has
  a seat. All that is tested on the first 200 days, and on later ones at random.
- The clerk can yawn just when the day isn't over, a yawn is left, and there was none in this beat
  or the one before. A sitting moves on a beat at a time until it's over *(proved)*.
- A delegate's yawn is catching for as long as they stretch, and the clerk's for its own beat
  *(proved)*. The clerk is drawn yawning in that beat, and recovering, mouth shut, in the next.
- A yawn is heard in the beat when it starts. The gavel falls at each vote, and when the big button
  begins or resumes a sitting. A motion that passes gets a rising tune if it's useful, and a falling
  one if it's ridiculous.

### The sketch and the plan

- While the clock is stopped, a mouse, a tap, ← and → or the arrow buttons move the sketch. A pen
  that only hovers doesn't. The sketch never goes behind the present beat, and starts again there
  when the clock moves.
- In the briefing or a recess, Y or "Pencil in" makes or rubs out a mark at the sketch's beat, and
  "Rub out all" clears the day's marks. A mark never yawns for you, and rubbing one out never takes
  back a yawn.
- A mouse's click does the same as Y, in the beat where it's let go, and nothing off the chart. In a
  past beat it only rubs out. Without a mouse, go back to a past mark, or rub out all.
- The plan is your released yawns, and then each mark from the present beat on that you could use.
  Any other mark that's ahead is crossed out, because it directly follows a yawn or none is left for
  it *(proved)*. Used and missed marks fade.
- There's room for one more yawn just when the plan has one to spare, and none in that beat or next
  to it. The sketch then adds that yawn, and pushes no other out *(proved)*. Where there's no room,
  a new mark is refused, for want of a yawn if both reasons apply. The reason shows until the sketch
  moves or the marks change.
- While a mark is to come, the notes draw the plan's stretches in pencil, "As planned" counts each
  uncalled vote, and a line gives the day's worth. "Arms / needed" is what happens if you don't yawn
  again.

### The clock

- Back (B) goes to the latest cue before the present beat, or else to beat 0. A cue is two beats
  before a released yawn or any mark. You get back each yawn from that beat on, and just the votes
  after it are undone *(proved)*. Back works in the minutes too, but not in the briefing.
- Skip (S) goes to two beats before the plan's next mark, or else to the adjournment. It does
  nothing just when it's already that near, or the day is over *(proved)*.
- Either move is silent, costs no stars, and leaves the sitting in recess unless it's adjourned. A
  Skip that does nothing doesn't stop the clock.
- Outside a dialog, Space always works the big button, so use Enter on the others. Only a fresh
  press of either key works the big button, or a button in the minutes.
- Beginning or resuming starts with a hush of 0.3 seconds at any pace. The clock waits, and a click,
  a tap or Enter on the big button does nothing, but Space yawns at once. The beat that was stopped
  then runs its full length.
- A sitting pauses when the window loses the focus, until you resume it. A gap between frames counts
  as a quarter of a second at most, so no beat is skipped.

### The treaty

- An amendment either rewords its clause, which drops any earlier riders, or adds a rider
  *(proved)*. It belongs to the item on its own day's agenda, even if the treaty has the same clause
  from an earlier day. If that item failed, the amendment has no effect and gets no tune, and the
  agenda names the item.
- The treaty says each thing once. An article stands under the earliest day whose kept attempt has
  it, and is reaffirmed on just the later ones that do. The articles are in the order that they were
  first passed, the chapters go by day, and none is empty *(proved)*. So bettering one day can
  change another's chapter, numbers and notes.
- A note after the article's period reads "(Reaffirmed on day 12.)", "(Reaffirmed on days 20, 24 and
  27.)", or from four days up, "(Reaffirmed on 4 later days.)"
- Two articles are the same when they read the same, with their own days' amendments. So a clause
  that comes back amended differently is a new article, and one that's reworded into an earlier
  article reaffirms it. The generated days reuse 24 subjects, so the treaty can contradict itself.
- A clause earns its points on each day that passes it. A day that only reaffirms has no chapter,
  but its nations sign, and a day without a yawn adds nothing. The line under the seal counts the
  numbered articles.
- "Amendments" shows each change once, without notes, even if its day only reaffirmed.

### Saving

- A day is finished at its last vote, however badly it went. The browser then saves the beats of its
  best attempt's yawns in the *diary*, from which the treaty is worked out. Before that vote, a
  reload, R or choosing a day drops the sitting without asking.
- Going back never takes a finished attempt out of the treaty, and reaching the last vote again
  makes a new attempt. The minutes say that an earlier attempt is kept after a worse one, and after
  an equal one with different articles.
- If a day can't be saved, a notice says so from its last vote, until it's dismissed, a save works
  or the minutes say it instead. The day stays in the treaty until the page is closed, and is saved
  along with the next. But if another tab has saved meanwhile, this one won't erase that, and can
  save no more days until it's reloaded.
- If the browser loses earlier days while the page is open, the day that's finished is still saved.
  With no notice, the lost ones count as days without a yawn, and can be played again.
- If the diary can't be read, the conference starts afresh. Each visit has a notice of that, until
  it's dismissed or a day is saved. That save keeps the old text under "diary.unread", which the
  page never offers back.
- If the sound or the pace can't be saved, a notice says so after each change, until it's dismissed
  or one of them is saved. The choice lasts until the page is closed.
- Each day's marks outlast a restart, another day and a reload. Marks that can't be saved last until
  the page is closed, and those that can't be read are lost. Neither brings a notice or harms the
  diary.

### Windows

- The smallest sizes are 360 by 550 for an upright phone, 640 by 280 for a sideways one, and 500 by
  550 for a desktop window, or 1024 by 768 with the browser's type at 24 pixels. From those sizes
  up, a fresh visit shows the hall, the memo and the whole big button. The notes may need a scroll,
  but their whole chart can be seen along with the button.
- In a window that's up to 896 pixels wide, or more with larger type, the big button and the count
  of yawns stay at the foot while the rest scrolls. On a sideways phone, they stay at the side.
- Every count in the notes is whole. Where two would touch, they move a little off their columns.
- Notices keep to the top left, clear of the big button and the top buttons.

## Known limits

- Stet's pages are experimental. This one has been tried only in Chromium, with emulated phones and
  pens, and nobody has listened to its sounds.
- A browser that's killed can lose the last minute's saves, however many days those were.
- If you leave by the browser's Back button and return by Forward, the clock runs on without a
  recess.
- In a short window, the minutes can open scrolled past their verdict.
- With forced colors, the notes lose their green and red columns, and no count lights up.
- The letter keys do nothing in a layout without those letters, such as Russian. Each has a button.

## The code

    stet run --watch    # serves the page, and follows your edits
    stet test           # runs the tests, some of which need Chromium
    stet test --scripts # also runs those in test/, which need Python and Chromium
    stet prove          # proves the claims
    stet release        # writes the site to site/dist

In site/src, rules/ has the rules, and game.stet has the state and the clock. hall/ is the picture,
desk/ has the agenda, the notes and the controls, and papers/ has the dialogs. site/layout.css says
where they all go, in each of the three layouts.

Tests lie beside their code, apart from saving.tests, layout.tests and winding.tests, which each
take one subject across the page. playing.tests has the steps that they share. Plain models check
the plan, the clock and the whole treaty on random runs. The scripts in test/ drive Chromium
themselves, since Stet's page tests have no pen and can't enlarge the type.

The page uses Stet's look, icons, dialog, tabs, toasts, tooltips, floating, shortcuts, data_table
and diff_view. The notes aren't a data_table, since they're a chart with nothing to sort. A tapped
nation's habits aren't a popover from menus, which would take the focus from a sitting. A refused
mark isn't a toast, since it has to go when the sketch moves. Back isn't extra/undo, since it goes
to a cue and not to an earlier state.
