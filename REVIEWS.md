# Reviews

## 2027-01-09, at 433ced9

Two bugs, both in the controls. I found no wrong vote, score or treaty, and no panic.

### What I tried

All but the last item used the built page in headless Chromium, with emulated fingers, pens and
phones. The model was my own, and took only the nations and the days' contents from the program.

- About 4,700 random clicks, keys, beats and moves of the clock on days 1 to 60. After each, the
  arms, the notes, the marks, the votes, the score and the saved diary matched the model.
- 17 saves of 8 to 1,000 days, perfect and random. The fair copy, the file, the signatures and
  "Amendments" matched it too. With 5,000 days, Skip, "Treaty" and "Days" each took under a second.
- Storage that's full, blocked, erased, cut short or oddly filled in, two tabs, a better attempt
  that moves an article, double clicks, keys in dialogs, dark mode, and windows from 320 pixels wide.
- The project's own checks of a fair day, on days 1 to 20,000.

I didn't try another browser, kill one, or listen to the sounds.

### Bugs

1. **With a pen, "Pencil in" marks the wrong beat.**
   - Input: in day 1's briefing, tap the chart at beat 6 with a pen, and then tap "Pencil in" with
     it. Seen at 1280 by 800 and at 390 by 800, with DevTools' mouse events of `pointerType: "pen"`.
   - Right: a mark in beat 6, and "The plan is worth +3 of 5", which is what a finger gets. README.md
     says "A pen's tap on the chart counts as a finger's."
   - Got: the sketch goes to beat 6, but the mark is made in beat 0, and "The plan is worth 0 of 5".
     Likewise, a tap at beat 20 and then on "Sketch a beat later" gives beat 1, where a finger gets
     21. So a pen can't use the chart to place a mark at all.
2. **On a short upright phone, most days open with the hall off the screen.**
   - Input: with seven days finished, open the page on a touch screen at 360 by 560, which is about
     what a 360 by 640 phone has left under its browser's bars.
   - Right: the hall and the big button are in view. The ticket for the plan says "Phones keep the
     hall and the big button on the first screen" (82c390e).
   - Got: the page opens scrolled down, with the hall wholly above the screen (from −291 to −27
     pixels), and the senior clerk's memo and the notes' vote numbers with it. No scrolling shows
     all of both, since they span 603 pixels. Each of days 3 to 20 opens with at most 30 pixels of
     the hall, as does each of days 3 to 20 at 375 by 553. At 360 by 640, all twenty are fine.

### For the owner to decide

README.md gives each of these as a rule, and the page does as it says.

1. **Should a clause that comes back with other amendments be written out again?** Follow the hint
   on days 1 to 30. Article 21 is "Seeds shall be stored for hard times, in every nation." Article
   24 is "Seeds shall be stored for hard times. (Reaffirmed on days 12, 27 and 28.)" Of the 55
   articles, 13 repeat a clause in this way, though the ticket asks to say each thing once.
2. **Should a tab be able to save again once another tab has?** Win day 1 while storage is full,
   free the storage, and finish day 1 in a second tab by Skip. Then win days 2 and 3 in the first
   tab. Each time its minutes say that the day couldn't be saved, though there's room. After a
   reload the treaty is blank, where it had 8 articles, worth +20.
3. **Should the player be told when the browser loses earlier days?** Win days 1 and 2, erase the
   diary while the page is open, and win day 3. The first two are saved as days without a yawn,
   and nothing says so, as it would for a diary that can't be read.
4. **Should a click on a faded mark rub it out?** On day 1, pencil in 6 and 21, miss the first, and
   pause in beat 12. A click on the mark at 6 leaves it there, and adds a mark in beat 12, which
   makes the plan worth −3. The handbook says only "do it again to rub the mark out".
