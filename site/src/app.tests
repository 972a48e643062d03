// The page as a whole, in ordinary play.
import test_tabs { becomes_true, css }
import ./playing { begin, open_game, plan_worth, play, settle, sketch_beat, wait_beats }

with test_tabs

test "README.md's steps win the first day" {
  tab = open_game(is_muted: false)
  for presses in [6, 15] {
    for _ in 0..presses { tab.press("right") }
    tab.press("y")
  }

  expect plan_worth(tab) == "The plan is worth +5 of 5"
  for (cue, beat) in [(4, 6), (19, 21)] {
    tab.press("s")
    expect sketch_beat(tab) == cue
    tab.press("space")
    expect becomes_true(10s, () => sketch_beat(tab) == beat)
    tab.press("space")
  }

  tab.press("s")
  expect tab.is_visible("A triumph of diplomacy")
  tab.click("Read the treaty")
  expect tab.texts(css(".parchment ol li"))
    == ["The war shall be called off.", "All prisoners shall be sent home."]
}

test "a yawn spreads round the table, and leaves the delegates immune" {
  tab = open_game()
  begin(tab)
  tab.click("Yawn")
  expect tab.count(css(".clerk.yawning")) == 1 and tab.count(css(".puff")) == 2
  expect tab.count(css(".arm.raised")) == 0
  wait_beats(2)
  expect tab.texts(css(".place-card.stretching")) == ["Kipland", "Dozania"]
  wait_beats(3)
  expect tab.texts(css(".place-card.stretching")) == ["San Siesta", "Dozania", "Upper Duvet"]
  expect tab.texts(css(".place-card.immune")) == ["Kipland"]
  expect tab.count(css(".arm.raised")) == 3
}

test "Space begins the day without yawning, and a double press spends only one yawn" {
  tab = open_game()
  tab.press("space")
  expect tab.is_visible("2 yawns left") and tab.is_visible("Yawn")
  wait_beats(2)
  tab.press("space")
  tab.press("space")
  expect tab.is_visible("1 yawn left")
}

test "nothing moves during a pause, and resuming isn't a yawn" {
  tab = open_game()
  begin(tab)
  tab.click("Yawn")
  tab.click("Pause")
  wait_beats(3)
  expect tab.count(css(".arm.raised")) == 0 and tab.is_visible("A short recess. Nobody move.")
  tab.press("space")
  settle()
  wait_beats(2)
  expect tab.count(css(".arm.raised")) == 2 and tab.is_visible("1 yawn left")
}

test "restarting in the middle of a yawn puts everything back" {
  tab = open_game()
  begin(tab)
  tab.click("Yawn")
  wait_beats(3)
  tab.press("r")
  wait_beats(3)
  expect tab.is_visible("Begin the sitting") and tab.is_visible("2 yawns left")
  expect tab.count(css(".place-card.alert")) == 4
}

test "a delegate who stretches with both arms is drawn and counted with both" {
  tab = open_game(day: 2)
  play(tab, [4], until: 14)
  expect tab.texts(css(".place-card.stretching")) == ["Lethargia"]
  expect tab.count(css(".arm.raised")) == 2
  expect tab.texts(css(".outcome")) == ["Passed with 4 arms", "Passed with 2 arms"]
}

test "a newspaper blocks its reader's line of sight until it's lowered" {
  tab = open_game(day: 5)
  play(tab, [4], until: 6)
  expect tab.count(css("[data-nation=dozania] .newspaper")) == 1
  expect tab.count(css(".sightline")) == 8 and tab.count(css(".sightline.blocked")) == 1
  expect tab.texts(css(".place-card.stretching")) == ["Kipland"]
  wait_beats(6)
  expect tab.count(css(".newspaper, .sightline.blocked")) == 0
}

test "no run of random clicks and keys breaks the page" {
  set_time_limit(120s)
  open_game(after: [(1, [6, 21]), (2, [4]), (4, [5, 15, 30])]).run_random_steps(80)
}
