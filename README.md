# The Yawns Have It

A one-button game in HTML and SVG. At an endless conference of invented nations, the nearsighted
chair counts every stretching arm as a vote in favor. You're the junior clerk, and all you can do is
yawn. Time your yawns so that the useful clauses pass and the ridiculous ones don't, and then take
the treaty home.

    stet run --watch    # serves the page
    stet test           # runs the tests, a few of which need Chromium
    stet prove          # proves the claims
    stet release        # writes the site to site/dist

It's written in Stet, whose pages are experimental. It has been tried only in Chromium.

## Playing

Press the big button, or Space, to begin the day and to yawn. The notes under the hall show who will
stretch when, and sketch what one more yawn would do. P pauses, R restarts, H shows a hint and M
turns the sound off. Outside a dialog, Space is always the big button, so use Enter on the others.

The first eight days are written by hand, and bring in two-armed stretchers, seconders, amendments,
newspapers and a yawn that goes round forever. After those, each day is made up from its number.

## The rules

The brief's three rules are kept in site/src/rules, which has no vars or views.

1. **A delegate catches a yawn only from someone in view, and only when no longer immune.** It's
   proved that each yawn was caught from someone who was being watched and was yawning just then,
   with no newspaper in the way, and after the last immunity had worn off. It's also proved that
   every yawn keeps its nation's timing, and that nobody who could catch one is spared (room.stet).
2. **Each vote counts exactly the arms raised when it's called.** It's proved that the count is the
   arms of those who are stretching in that beat, and that a motion passes just when it has enough
   arms and its seconders. Nothing that happens later changes who was stretching then (votes.stet,
   sitting.stet and room.stet).
3. **The treaty contains every passed clause, with later amendments applied in order.** That's
   proved for any list of passed motions, as is that an article has no phrase that wasn't voted into
   it (treaty.stet). A day is proved to have as many articles as the chair passed clauses, and the
   whole treaty to have all of its days' articles, in order. That a day hands its amendments to the
   drafting is only tested, and so is turning an article into a sentence.

It's also proved that the clerk never gets more yawns than the day allows, and that playing a day
again never lowers what it's worth in the treaty. That last proof assumes that a replay ends.

These are only tested:

- Following the hint wins the best treaty that the agenda allows. That's tried for the first 200
  days, and for some later ones at random.
- The page draws what the rules say: the arms, the lines of sight, the notes, the agenda, the
  scores, the treaty and its download.
- The controls, saving, two tabs at once, and the fit on a phone.

The sounds are run in a test, but nobody has listened to them. The pause when the window loses the
focus isn't tested.

## Where the brief was silent

- Time moves in beats. A delegate's yawn is catching for as long as they stretch, and the clerk's
  for the beat in which it's released. The clerk has no vote, gets two or three yawns a day, and
  can't yawn in two beats running.
- Each motion says how many arms it needs. Some also need a particular nation's arm.
- An amendment either rewords its clause, which drops any earlier riders, or adds a rider. If its
  clause failed, it has no effect.
- Finishing a day opens the next, however badly it went. The treaty keeps the best attempt at each
  day, or the later of two equal ones. A reload abandons the sitting that's under way.
- Only the beats of the yawns are saved, and the treaty is worked out from those. So a change to a
  day, a nation or the generator changes the treaties that people have saved.

## The code

In site/src, game.stet has the state and the clock. hall/ is the picture, desk/ has the agenda, the
notes and the controls, and papers/ has the dialogs.

The page uses Stet's look, icons, dialog, tabs, tooltips, shortcuts, data_table and diff_view. It
leaves toasts out, since the chair announces each result himself. The notes aren't a data_table,
since they're a chart on a time axis, with nothing to sort.
