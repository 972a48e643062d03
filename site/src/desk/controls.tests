import test_tabs { BrowserTab, becomes_true, css, role, wait }
import ../playing { change_pace, day_length, open_game, play, sketch_beat, wait_beats }

with test_tabs

test "the hint marks beats that win the day, and isn't carried over to the next" {
  tab = open_game()
  tab.click("Hint")
  tab.press("r")
  expect tab.count(css(".hint")) == 2
  expect tab.is_visible(role(:img, "Yawn in beat 6"))
    and tab.is_visible(role(:img, "Yawn in beat 21"))
  play(tab, [6, 21])
  expect tab.is_visible("A triumph of diplomacy")
  tab.click("On to day 2")
  expect tab.count(css(".hint")) == 0
}

test "Space still yawns after a click on another button" {
  tab = open_game()
  play(tab, [], until: 1)
  tab.click("Hint")
  tab.press("space")
  expect tab.is_visible("1 yawn left") and tab.count(css(".hint")) == 2
}

test "H shows and hides the hint" {
  tab = open_game()
  tab.press("h")
  expect tab.count(css(".hint")) == 2
  tab.press("h")
  expect tab.count(css(".hint")) == 0
}

test "holding Space down doesn't spend a yawn" {
  tab = open_game()
  tab.key_down("space")
  wait(1s)
  tab.key_repeat("space")
  tab.key_up("space")
  expect tab.is_visible("Yawn") and tab.is_visible("2 yawns left")
}

test "keys don't reach the game while the handbook is open" {
  tab = open_game()
  play(tab, [], until: 1)
  tab.click("How to play")
  expect tab.count(css(".handbook figure")) == 4
  tab.press("r")
  tab.press("escape")
  expect tab.is_visible("Resume")
}

test "a day can be played with the sound on" {
  set_time_limit(120s)
  tab = open_game()
  tab.click("Turn the sound on")
  play(tab, [4, 16])
  expect tab.texts(css(".minutes li b")) == ["+3", "−3"]
}

test "a double click on Begin doesn't spend a yawn" {
  tab = open_game()
  tab.double_click("Begin the sitting")
  expect tab.is_visible("Yawn") and tab.is_visible("2 yawns left")
}

fn pause_late_in_beat_six(tab: BrowserTab) {
  play(tab, [], until: 6)
  wait(250ms)
  tab.click("Pause")
  expect tab.attribute(css(".own .sketch"), "x") == "6"
}

test "after a recess late in a beat, a click or Space can still yawn in it, at any pace" {
  tab = open_game()
  pause_late_in_beat_six(tab)
  change_pace(tab, each(0..3))
  if each(true, false) {
    tab.click("Resume")
    wait(500ms)
    tab.click("Yawn")
  } else {
    tab.press("space")
    tab.press("space")
  }

  expect tab.attribute(css(".own .yawn"), "x") == "6"
  expect becomes_true(10s, () => tab.count(css(".outcome")) == 1)
  expect tab.texts(css(".outcome")) == ["Passed with 3 arms"]
}

test "Space held through the adjournment leaves the minutes open" {
  tab = open_game()
  play(tab, [6, 21], until: day_length(tab) - 1)
  tab.key_down("space")
  wait_beats(1)
  tab.key_repeat("space")
  tab.key_up("space")
  expect tab.is_visible("Day 1 is adjourned")
}

fn keep_holding(tab: BrowserTab, key: Str) {
  for _ in 0..4 {
    wait(500ms)
    tab.key_repeat(key)
  }

  tab.key_up(key)
}

test "a key that works a button acts once for each press, into the minutes and out of them" {
  (key, yawns) = (each("space", "enter"), each(0, 2))
  tab = open_game()
  play(tab, [6, 21][..yawns], until: day_length(tab) - 1)
  tab.key_down(key)
  keep_holding(tab, key)
  expect tab.is_visible("Day 1 is adjourned")
  tab.key_down(key)
  keep_holding(tab, key)
  expect tab.is_visible("Begin the sitting")
  expect tab.is_visible(if yawns == 2 { "Agenda for day 2" } else { "Agenda for day 1" })
  tab.key_down(key)
  keep_holding(tab, key)
  expect tab.is_visible("Yawn") and tab.is_visible("2 yawns left")
}

test "the handbook explains the plan and the clock, and lists their keys" {
  tab = open_game()
  tab.click("How to play")
  expect tab.texts(css(".handbook p > b")) == ["Pencil in a plan.", "Wind the clock."]
  for label in ["Pencil in a mark", "Go back to the last cue", "Skip to the next mark"] {
    expect tab.has_text(css(".handbook .shortcuts"), label)
  }
}

// A yawn that has been used is drawn as a hollow oval.
fn expect_button(tab: BrowserTab, label: Str, is_dimmed: Bool = false, hollow: Int = 0) {
  expect tab.is_focused(label) and tab.texts(css(".the-button")) == [Text(label)]
  expect tab.count(css(".the-button.spent")) == if is_dimmed { 1 } else { 0 }
  expect tab.count(css(".allowance i")) == 2 and tab.count(css(".allowance i.used")) == hollow
}

test "the big button is dimmed while the clerk can't yawn, and never loses the focus" {
  tab = open_game()
  play(tab, [], until: 6)
  expect_button(tab, "Yawn")
  tab.press("space")
  for beat in 6..=8 {
    expect_button(tab, "Yawn", is_dimmed: beat < 8, hollow: 1)
    if beat == 8 { tab.press("space") }
    wait_beats(1)
  }

  wait_beats(3)
  expect sketch_beat(tab) == 12
  expect_button(tab, "Yawn", is_dimmed: true, hollow: 2)
  tab.press("p")
  expect_button(tab, "Resume", hollow: 2)
}
