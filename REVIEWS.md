# Reviews

## 2027-01-09, at d9ad538

A second review of the same code. Two small bugs, both in the layout on phones. I found no wrong
vote, score or treaty, and no panic. The review below this one still stands.

### What I tried

All of it used the released page in headless Chromium, with emulated fingers and phones.

- 24 window sizes, with tablets, half a laptop's screen, and phones held sideways under their
  browser's bars. Also large type, high contrast, pinch zoom, and printing a treaty of 56 articles.
- 70 changes of day in one visit. The hall, the notes and the agenda were each time just what a
  fresh visit draws, both in the briefing and after a yawn, a mark and Skip.
- "Amendments" for 72 random saves of 12 to 3,000 days. Each of its 2,418 rows paired a clause with
  an amendment on the same subject, and ended as an article of the fair copy.
- A hidden tab, a frozen one, the browser's Back and Forward while another tab saved, and a killed
  browser. A diary that's unreadable while storage is full, or unreadable twice, and preferences
  that can't be read or saved.
- Day 8 in real time, through the browser's own audio, and on a processor slowed 20 times. Every
  note that started also ended, and nothing clipped. I didn't listen.
- Space held on five of the other buttons, keys after a button is disabled or with the focus outside
  an open dialog, the pages of "Days", and double taps that fall through to "Rub out all".

I didn't try another browser, a real phone or a screen reader.

### Bugs

1. **On a short phone held sideways, the notes' counts cover one another.**
   - Input: on a touch screen at 800 by 280, which is about what an 800 by 360 phone has left under
     its browser's bars, open day 8 and pencil in 4, 21 and 45.
   - Right: "As planned" reads 6/5, 4/3, 1/2, 3/3, 3/3, 0/3, 3/3, 3/3, as in case 2 of the plan's
     ticket (82c390e). README.md says that the row counts each uncalled vote, and offers the notes
     on a phone that's held sideways.
   - Got: items 1, 4 and 7 read "6/", "3" and "3/", with the rest under the next count, and item 6
     can't be made out. "Arms / needed" runs together too, and its figures overlap on 13 of the
     first 20 days, with no plan at all. The chart is 173 pixels wide, beside a big button of 459.
     At 844 by 390 the counts are clear.
2. **When the sound's setting can't be saved, a notice covers the big button and costs a yawn.**
   - Input: with seven days finished and storage full, open the page on a touch screen at 390 by
     664. Begin, turn the sound off, and tap the middle of the big button in beat 4.
   - Right: a yawn in beat 4, which is what the same taps give when storage has room. The plan's
     ticket says that phones keep the big button on the first screen, and style.css that notices
     keep "clear of the big button", as the diary's do.
   - Got: "Your changes couldn't be saved on this device." lies over about three quarters of the
     button, and takes the tap. There's no yawn, and the clock runs on. It was still there in beat
     30, until I tapped "Dismiss". At 360 by 720 it covers about two fifths, and at 390 by 800 none.

The earlier review's bug 2 isn't only on phones. Day 8 opens with the hall wholly above a desktop
window of 683 by 650, which is half a small laptop's screen. It does at 1280 by 800 too, if the
browser's type is set to 24 pixels.

### For the owner to decide

1. **Is it all right that a killed browser can lose more than "a day or two"?** With marks and Skip
   at the brisk pace, a script won days 1 to 8 in 30 seconds. I killed the browser, and only day 1
   was left, with no notice. That's within README.md's "last minute's saves", and a person would be
   slower, but Skip fits more days into that minute.
2. **Should leaving by the browser's Back button call a recess?** Leave day 1 in beat 3, and come
   back by Forward. The clock runs on at once, where coming back from another tab finds a recess.
3. **Should the minutes open at their top?** At 844 by 390, after a perfect day 5 or 8, they open
   scrolled past the verdict and nearly all of the stars.
4. **Should the notes work in high contrast?** With forced colors, the votes' green and red columns
   vanish, and no count lights up when its motion would pass.
5. **Should the letter keys work with any keyboard?** With a Russian layout, the keys at Y, H and S
   do nothing. Each has a button.

## 2027-01-09, at 433ced9

Two bugs, both in the controls. I found no wrong vote, score or treaty, and no panic.

### What I tried

All but the last item used the built page in headless Chromium, with emulated fingers, pens and
phones. The model was my own, and took only the nations and the days' contents from the program.

- About 4,700 random clicks, keys, beats and moves of the clock on days 1 to 60. After each, the
  arms, the notes, the marks, the votes, the score and the saved diary matched the model.
- 17 saves of 8 to 1,000 days, perfect and random. The fair copy, the file, the signatures and
  "Amendments" matched it too. With 5,000 days, Skip, "Treaty" and "Days" each took under a second.
- Storage that's full, blocked, erased, cut short or oddly filled in, two tabs, a better attempt
  that moves an article, double clicks, keys in dialogs, dark mode, and windows from 320 pixels wide.
- The project's own checks of a fair day, on days 1 to 20,000.

I didn't try another browser, kill one, or listen to the sounds.

### Bugs

1. **With a pen, "Pencil in" marks the wrong beat.**
   - Input: in day 1's briefing, tap the chart at beat 6 with a pen, and then tap "Pencil in" with
     it. Seen at 1280 by 800 and at 390 by 800, with DevTools' mouse events of `pointerType: "pen"`.
   - Right: a mark in beat 6, and "The plan is worth +3 of 5", which is what a finger gets. README.md
     says "A pen's tap on the chart counts as a finger's."
   - Got: the sketch goes to beat 6, but the mark is made in beat 0, and "The plan is worth 0 of 5".
     Likewise, a tap at beat 20 and then on "Sketch a beat later" gives beat 1, where a finger gets
     21. So a pen can't use the chart to place a mark at all.
2. **On a short upright phone, most days open with the hall off the screen.**
   - Input: with seven days finished, open the page on a touch screen at 360 by 560, which is about
     what a 360 by 640 phone has left under its browser's bars.
   - Right: the hall and the big button are in view. The ticket for the plan says "Phones keep the
     hall and the big button on the first screen" (82c390e).
   - Got: the page opens scrolled down, with the hall wholly above the screen (from −291 to −27
     pixels), and the senior clerk's memo and the notes' vote numbers with it. No scrolling shows
     all of both, since they span 603 pixels. Each of days 3 to 20 opens with at most 30 pixels of
     the hall, as does each of days 3 to 20 at 375 by 553. At 360 by 640, all twenty are fine.

### For the owner to decide

README.md gives each of these as a rule, and the page does as it says.

1. **Should a clause that comes back with other amendments be written out again?** Follow the hint
   on days 1 to 30. Article 21 is "Seeds shall be stored for hard times, in every nation." Article
   24 is "Seeds shall be stored for hard times. (Reaffirmed on days 12, 27 and 28.)" Of the 55
   articles, 13 repeat a clause in this way, though the ticket asks to say each thing once.
2. **Should a tab be able to save again once another tab has?** Win day 1 while storage is full,
   free the storage, and finish day 1 in a second tab by Skip. Then win days 2 and 3 in the first
   tab. Each time its minutes say that the day couldn't be saved, though there's room. After a
   reload the treaty is blank, where it had 8 articles, worth +20.
3. **Should the player be told when the browser loses earlier days?** Win days 1 and 2, erase the
   diary while the page is open, and win day 3. The first two are saved as days without a yawn,
   and nothing says so, as it would for a diary that can't be read.
4. **Should a click on a faded mark rub it out?** On day 1, pencil in 6 and 21, miss the first, and
   pause in beat 12. A click on the mark at 6 leaves it there, and adds a mark in beat 12, which
   makes the plan worth −3. The handbook says only "do it again to rub the mark out".
