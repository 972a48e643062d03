# The Yawns Have It

A one-button game in HTML and SVG. At an endless conference of invented nations, the nearsighted
chair counts every stretching arm as a vote in favor. You're the junior clerk, and all you can do is
yawn. Time your yawns so that the useful clauses pass and the ridiculous ones don't, and then take
the treaty home.

    stet run --watch    # serves the page
    stet test           # runs the tests, a few of which need Chromium
    stet test --scripts # also runs those in test/, which need Python and Chromium
    stet prove          # proves the claims
    stet release        # writes the site to site/dist

It's written in Stet, whose pages are experimental. It has been tried only in Chromium.

## Playing

Press the big button, or Space, to begin the day and to yawn. The notes under the hall show who will
stretch when, and sketch what one more yawn would do. While the clock is stopped, point at them, tap
them or use ← and → to sketch a later one. Point at a nation's name there, or tap it, for its
habits. P pauses, R restarts, H shows a hint and M turns the sound off. Outside a dialog, Space is
always the big button, so use Enter on the others.

### Small windows

- The smallest sizes are 360 by 550 for an upright phone, 640 by 280 for one that's held sideways,
  and 500 by 550 for a desktop window. With the browser's type at 24 pixels, it's 1024 by 768.
- From those sizes up, a fresh visit shows the hall, the memo and the whole big button. The notes
  may need a scroll, but their whole chart can be seen along with the button.
- In a window that's up to 896 pixels wide, or more with larger type, the big button and the count
  of yawns stay at the foot while the rest scrolls. On a phone that's held sideways, they stay
  beside the hall, the notes or the agenda, whichever is scrolled to.
- Every count in the notes is whole, and clear of its neighbors. Where two would touch, they move a
  little off the middle of their columns.
- Notices keep to the top left, and never cover the big button or the top buttons.

### The plan

- In the briefing or a recess, Y or "Pencil in" puts a mark at the sketch's beat, or rubs out the
  one that's there. "Rub out all" clears the day's marks. A mark never yawns for you.
- A mouse click on the chart does the same in the beat that's clicked. In a past beat it only rubs
  out a mark, missed or used, and that never takes back a yawn.
- A tap on the chart only moves the sketch, as do the two arrow buttons. A pen's taps and drags do
  just what a finger's would, and one that only hovers doesn't move the sketch.
- The plan is your released yawns, and then each mark from the present beat on, in order. A mark
  that you couldn't use, for want of a yawn or because it directly follows one, is crossed out. Used
  and missed marks fade. The plan ignores all three kinds.
- A new mark is refused if the plan has no yawn to spare, or else if it has one in that beat or next
  to it. Wherever there's room, the purple sketch shows the plan with one more yawn.
- While the plan has a mark to come, the notes draw its stretches in pencil, "As planned" counts
  each uncalled vote, and a line gives the whole day's worth. "Arms / needed" is what happens if you
  don't yawn again.
- Each day's marks outlast a restart, another day and a reload. If they can't be saved or read, only
  marks are lost, without a notice.

### The clock

- Back (B) goes to the latest cue before the present beat, or else to beat 0. A cue is two beats
  before a released yawn or any mark. You get back each yawn made in the beat reached or later, and
  the votes after it are undone. The minutes offer Back too.
- Skip (S) goes on to two beats before the plan's next mark, and does nothing if it's already that
  near. With no mark to come, it goes to the adjournment. Votes on the way are called in silence.
- Either move leaves the sitting in recess, unless it's adjourned, and neither costs stars.
- Going back never takes a finished attempt out of the treaty. Reaching the last vote again makes a
  new attempt.

### The treaty

- The treaty says each thing once. An article stands under the earliest day whose kept attempt has
  it, and a note after its period gives the later ones: "(Reaffirmed on day 12.)", "(Reaffirmed on
  days 20, 24 and 27.)", or from four days up, "(Reaffirmed on 4 later days.)"
- Two articles are the same when they read the same, with their own days' amendments. So a clause
  that comes back with other amendments, or without the ones it had, is an article of its own.
- A day that only reaffirms has no chapter, but its nations sign. The line under the seal counts the
  numbered articles, and a clause earns its points on each day that it passes.

### The days

The first eight days are written by hand, and bring in two-armed stretchers, seconders, amendments,
newspapers and a yawn that goes round forever. After those, each day is made up from its number.

## The rules

The brief's three rules are proved for any delegates, agenda and yawns, up to the limits under
"Where the proofs stop". A file that's named without a folder is in site/src/rules.

A *sitting* is one attempt at a day. The *diary* is what the browser saves: the yawns of each
finished day's best attempt. The treaty is made from those attempts alone.

1. **A delegate catches a yawn only from someone in view, and only when no longer immune.** Each
   yawn was caught from someone who was being watched and was yawning just then, with no newspaper
   in the way, and after the last immunity had worn off. Nobody who could catch one is spared, so
   immunity ends on time, and a delegate sees again once the newspaper is down. Every yawn keeps its
   nation's timing, and a delegate is alert just when they aren't about to yawn, yawning or immune
   (room.stet and nations.stet).
2. **Each vote counts exactly the arms raised when it's called.** Those in favor are just those who
   are stretching in that beat, and the count is their arms. A motion passes just when it has enough
   arms and its seconders, and the missing seconders are just those whose arms were down. Nothing
   that happens later changes who was stretching then (votes.stet and sitting.stet).
3. **The treaty contains every passed clause, with later amendments applied in order.** A day has an
   article for each clause that has passed, in order, with the amendments that passed later on that
   same day. Only a later rewording can take an amendment's words away, and no words come from a
   motion that failed (treaty.stet and sitting.stet). The whole treaty has each day's articles, in the
   order that they were first passed, and no two of them read the same (papers/chapters.stet).

These are proved too:

- On every day, written or generated, the votes come in the agenda's order and before the
  adjournment, and no nation has two seats (conference.stet).
- The clerk can yawn just when the day isn't over, there's a yawn left, and there was none in this
  beat or the one before. A sitting moves on a beat at a time until it's over (sitting.stet).
- The plan has the released yawns, and then just the marks that the clerk could use. Any other mark
  that's still ahead is crossed out. There's room for one more just when the plan has a yawn to
  spare, and none in that beat or next to it. The sketch then adds that yawn, and pushes no other
  out (plan.stet).
- Back stops at the latest cue, or at beat 0. It keeps just the earlier yawns, and the votes up to
  that beat stay as they were. Skip stops two beats before the plan's next mark, or else at the
  adjournment. It does nothing just when that mark is two beats off or less, or the day is over
  (plan.stet and sitting.stet).
- From a day's last vote on, replaying its yawns gives the articles that the clerk saw passed
  (sitting.stet), and the diary replays each saved day with its own yawns (diary.stet).
- The diary keeps a finished day's attempt or one that's at least as good. Only an attempt that's
  worth more replaces an earlier one, and the other days' attempts stay. Finishing a day opens the
  next, and none beyond it (diary.stet).
- An article stands under the earliest day that passed it, and is reaffirmed on just the later days
  that did, in order. The chapters go by day, and none is empty (papers/chapters.stet).

### What must always hold

- If the clerk yawns in just the plan's beats, every vote and the day's worth come out as the notes
  promised. That's proved of the plan (`a_plan_comes_true`).
- However the clock is wound, the delegates, the votes and the day's articles are just what the
  remaining yawns would give in an unbroken sitting. It's proved that any two sittings of a day, at
  the same beat and with the same yawns, have the same moods, votes and articles
  (`only_the_yawns_matter`). That each yawn is caught from the same person is only tested.
- Once a day's last vote is called, even by Skip, that attempt or one at least as good is in the
  treaty, and is saved or the player is told that it isn't. Which attempt the diary keeps is proved.
  Saving it at that moment, and the telling, are only tested.
- Only a better attempt changes a day's part of the treaty. That's proved of the articles that the
  day passed, unless the browser loses the diary. Its chapter, numbers and notes can still change
  when another day is bettered, since a repeated article stands under its earliest day.
- Every old save gives each day the articles that it gave before, though the treaty now writes a
  repeated one out once. That's only tested.
- The articles are numbered from 1, with no gaps. It's proved that the first chapter starts at 1,
  and that each of the rest carries on from the one before.
- The treaty's worth is the sum of its days' worths. It's proved to count every day's articles,
  reaffirmed or not.
- The file that's taken home has the same chapters, articles, numbers and notes as the fair copy.
  That's only tested, with both compared to a plain model over 60 days of good and bad yawns.
- A pen's taps do just what a finger's would. That's only tested, by giving both the same random
  taps and drags (test/pen.py).
- No notice ever keeps you from pressing the big button. That's only tested, with all three of the
  page's notices up, in random windows and scroll positions.
- A click on the chart changes no mark but the one in the beat that's clicked. That's only tested.

### Where the proofs stop

The proofs cover what the rules work out, and not what the page does with it. Running the clock,
passing on the buttons, saving, and all that's drawn or printed are only tested. The proofs take
each nation's habits and each day's contents as given. They don't rule out a panic while a day is
made up, replayed or wound back, though a replay is proved not to run forever.

These are only tested:

- **Old saves keep their treaties.** rules/old_saves.tests pins the nations, the first 200 days and
  some far later ones, and the articles from a save of 100 days. A page test reads back a saved
  treaty for days 9 and 10. If one of these fails, the change would rewrite people's treaties.
- Following the hint wins the best treaty that the agenda allows, and the clerk gets two or three
  yawns. Each amendment follows its one clause, and each nation that's watched has a seat, without
  which the page would panic. That's tried for the first 200 days, and for later ones at random.
- What an article and a day are worth, and the stars. The proofs rely on those sums to tell which
  attempt is better.
- Writing an article as a sentence, with all its amendments' words. The whole treaty's proofs rely
  on those sentences, so they wouldn't notice a word that was left out of one.
- The words of the votes and the "Reaffirmed" notes, and finding the signatories and the amendments
  to show.
- The page draws what the rules say: the arms, the lines of sight, the notes and their sketch, the
  agenda, the scores, the treaty and its download. For two whole days, the hall and the agenda are
  compared with the rules in every beat.
- The clock: each pace, the hush, the pause when the window loses the focus, and a long gap between
  frames. The three `tested claim`s in site/src/game.stet are checked after each event of a page
  test.
- Pencilling by mouse, key or button, which reason a refusal gives, and which marks fade. Random
  runs of marks, clicks, yawns, Back and Skip compare the page and the diary with a plain model.
- Keeping the marks: for each day, in two tabs, and with storage that's full or unreadable.
- Which sound plays in which beat, through the first day and for amendments, and that none does with
  the sound off, or during Back or Skip.
- The controls, the sketch and the habits by mouse, keys, finger or pen.
- The fit, in random windows from the smallest sizes up and with larger type, and that the counts
  are clear on the first 20 days. Phones and pens are emulated.
- Saving: that it happens at the last vote, storage that's full, erased or unreadable, two tabs at
  once, the notices, and that a day without a yawn adds nothing to the treaty.

No rule rests on a check at run time. Nobody has listened to the sounds.

## Where the brief was silent

- Time moves in beats. A delegate's yawn is catching for as long as they stretch, and the clerk's
  for the beat in which it's released. It's drawn only in that beat, and the next shows the clerk
  recovering, mouth shut. The clerk has no vote, gets two or three yawns a day, and can't yawn in
  two beats running.
- Each motion says how many arms it needs. Some also need a particular nation's arm.
- An amendment either rewords its clause, which drops any earlier riders, or adds a rider. It
  belongs to the item on its own day's agenda. If that failed it has no effect, and the agenda names
  the item, even if the treaty has the same clause from an earlier day. The generated days reuse 24
  subjects, so the treaty can contradict itself, or have a clause both with a rider and without.
- A clause that comes back amended differently is written out, since a note would lose one day's
  amendments or lend them to another day, against the third rule. One that's reworded into just what
  an earlier article says does reaffirm that article, for its own day's points.
- "Amendments" shows each change once, without notes, even if it was made on a day that reaffirmed.
- A day is finished once its last vote is called. From then on the attempt is saved, the treaty
  shows it and the next day is open, however badly it went. Before that, a reload, R or choosing a
  day drops the sitting without asking.
- The treaty keeps the earlier attempt at a day unless a later one is worth more. The minutes say
  so after a worse attempt, and after an equal one that had different articles.
- If the browser loses earlier days while the page is open, the day that's finished is still saved.
  The lost ones count as days without a yawn, and can be played again.
- If a day can't be saved, a notice says so from its last vote, until it's dismissed, a save works
  or the minutes say it instead. The day stays in the treaty until the page is closed, and is saved
  along with the next, unless that would erase what another tab has saved meanwhile.
- If the diary can't be read, the conference starts afresh, and a notice says so until it's
  dismissed or a day is saved. That save keeps the old text under "diary.unread", which the page
  never offers back. Until then, each new visit gets the notice again.
- If the sound or the pace can't be saved, a notice says so after each change, until it's dismissed
  or one of them is saved. The choice lasts until the page is closed.
- A browser that's killed can lose the last minute's saves, which is a day or two.
- Begin and Resume start with a hush of 0.3 seconds at any pace, as does resuming by Space or P. The
  clock waits, and a click or a tap on the big button does nothing. Enter counts as a click, but
  Space yawns at once. The beat that was stopped then runs its full length.
- Only a fresh press of Space or Enter works the big button, or a button in the minutes.
- A yawn is heard in the beat when it starts. The gavel falls at each vote, and when the big button
  begins or resumes a sitting. A motion that passes gets a rising tune if it's useful, and a falling
  one if it's ridiculous. An amendment that passes after its item failed gets no tune.
- A sitting pauses when the window loses the focus, until the player resumes it. A gap between
  frames counts as a quarter of a second at most, so no beat is skipped.
- Of an attempt, only the beats of the yawns are saved, and the treaty is worked out from those. So
  a change to a day, a nation or the generator would change the treaties that people have saved.
- Back does nothing in the briefing. B works in the minutes too. A Skip that does nothing doesn't
  stop a running clock either. After a move, the sketch starts again from the present beat.
- The sketch never goes behind the present beat. So to rub out a faded mark without a mouse, go back
  to it or rub out all, which also needs the clock to be stopped.
- A click is in the beat where the mouse is let go. If that's off the chart, it changes no mark.
- A refusal is shown under the notes until the sketch moves or a mark is made or rubbed out. Marks
  that can't be saved last until the page is closed.

## The code

In site/src, game.stet has the state and the clock. hall/ is the picture, desk/ has the agenda, the
notes, the tools under them and the controls, and papers/ has the dialogs. The scripts in test/
drive Chromium themselves, since Stet's page tests have no pen and can't enlarge the type.

The page uses Stet's look, icons, dialog, tabs, toasts, tooltips, floating, shortcuts, data_table
and diff_view. The notes aren't a data_table, since they're a chart on a time axis, with nothing to
sort. A tapped nation's habits aren't a popover from menus, since they're only a tooltip's words,
and shouldn't take the focus from a sitting. A refused mark isn't a toast, since it's about where
the sketch is now, and has to go when that moves. Back isn't extra/undo, since it goes to a cue and
not to an earlier state, and is worked out from the yawns.
