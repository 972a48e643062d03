import test_tabs { css }
import ./playing { begin, open_game, wait_beats }

with test_tabs

test "a yawn spreads round the table, and leaves the delegates immune" {
  tab = open_game()
  begin(tab)
  tab.click("Yawn")
  expect tab.count(css(".clerk.stretching")) == 1 and tab.count(css(".puff")) == 2
  expect tab.count(css(".arm.raised")) == 0
  wait_beats(2)
  expect tab.texts(css(".place-card.stretching")) == ["Kipland", "Dozania"]
  wait_beats(3)
  expect tab.texts(css(".place-card.stretching")) == ["San Siesta", "Dozania", "Upper Duvet"]
  expect tab.texts(css(".place-card.immune")) == ["Kipland"]
  expect tab.count(css(".arm.raised")) == 3
}

test "Space begins the day without yawning, and a double press spends only one yawn" {
  tab = open_game()
  tab.press("space")
  expect tab.is_visible("2 yawns left") and tab.is_visible("Yawn")
  wait_beats(2)
  tab.press("space")
  tab.press("space")
  expect tab.is_visible("1 yawn left")
}

test "nothing moves during a pause, and resuming isn't a yawn" {
  tab = open_game()
  begin(tab)
  tab.click("Yawn")
  tab.click("Pause")
  wait_beats(3)
  expect tab.count(css(".arm.raised")) == 0
  tab.press("space")
  wait_beats(2)
  expect tab.count(css(".arm.raised")) == 2 and tab.is_visible("1 yawn left")
}

test "restarting in the middle of a yawn puts everything back" {
  tab = open_game()
  begin(tab)
  tab.click("Yawn")
  wait_beats(3)
  tab.press("r")
  wait_beats(3)
  expect tab.is_visible("Begin the sitting") and tab.is_visible("2 yawns left")
  expect tab.count(css(".place-card.alert")) == 4
}
