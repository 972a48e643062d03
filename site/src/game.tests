import test_tabs { css, wait }
import ./playing { begin, change_pace, open_game, play, settle, wait_beats }

with test_tabs

// On the first day, the first vote is in beat 10.

test "the conference waits whenever the window loses the focus, until the clerk resumes" {
  tab = open_game()
  begin(tab)
  for _ in 0..2 {
    wait_beats(4)
    tab.hide()
    tab.show()
    wait_beats(12)
    expect tab.is_visible("A short recess. Nobody move.") and tab.count(css(".outcome")) == 0
    tab.click("Resume")
    settle()
  }

  wait_beats(1)
  expect tab.count(css(".outcome")) == 0
  wait_beats(1)
  expect tab.count(css(".outcome")) == 1
}

test "a visit to another window neither begins a day nor reopens one" {
  tab = open_game()
  tab.hide()
  tab.show()
  play(tab, [])
  tab.hide()
  tab.show()
  tab.press("escape")
  expect tab.is_visible("Play again")
}

test "a long gap between frames counts as a quarter of a second" {
  // So ten beats of 750 ms take 30 frames, after the one that's lost to the hush. A wait ends with
  // a frame, so these are whole seconds.
  tab = open_game()
  tab.set_frame_rate(1)
  tab.click("Begin the sitting")
  wait(30s)
  expect tab.count(css(".outcome")) == 0
  wait(1s)
  expect tab.count(css(".outcome")) == 1
}

test "each pace has its own length of beat, however fast the frames come" {
  (presses, beat) = each((0, 750ms), (1, 350ms), (2, 1300ms))
  tab = open_game()
  tab.set_frame_rate(each(5, 30))
  change_pace(tab, presses)
  tab.click("Begin the sitting")
  wait(300ms + beat * 10 - 100ms)
  expect tab.count(css(".outcome")) == 0
  wait(550ms)
  expect tab.count(css(".outcome")) == 1
}

type Start = begin | resume | resume_by_space | resume_by_p | resume_in_the_hush

test "however the clock starts, clicks wait out a hush, and then the beat runs its full length" {
  set_time_limit(120s)
  start = each(Start.all)
  (presses, beat) = each((0, 750ms), (1, 350ms), (2, 1300ms))
  tab = open_game()
  tab.set_frame_rate(50)
  change_pace(tab, presses)
  tab.click("Begin the sitting")
  if start != :begin {
    wait(if start == :resume_in_the_hush { 200ms } else { 300ms + beat - 100ms })
    tab.click("Pause")
    match start {
      :resume_by_space => tab.press("space")
      :resume_by_p => tab.press("p")
      else => tab.click("Resume")
    }
  }

  for _ in 0..2 {
    tab.click("Yawn")
    wait(140ms)
  }

  tab.click("Yawn")
  expect tab.is_visible("2 yawns left")
  wait(40ms)
  tab.click("Yawn")
  expect tab.is_visible("1 yawn left") and tab.attribute(css(".own .yawn"), "x") == "0"

  // In the beat after next, the clerk could yawn again, and that's sketched.
  wait(beat * 2 - 60ms)
  expect tab.count(css(".own .sketch")) == 0
  wait(100ms)
  expect tab.attribute(css(".own .sketch"), "x") == "2"
}

test "P pauses and resumes a sitting, but doesn't begin one" {
  tab = open_game()
  tab.press("p")
  play(tab, [], until: 9)
  tab.press("p")
  wait_beats(3)
  expect tab.is_visible("Resume") and tab.count(css(".outcome")) == 0
  tab.press("p")
  settle()
  wait_beats(1)
  expect tab.is_visible("Yawn") and tab.count(css(".outcome")) == 1
}
