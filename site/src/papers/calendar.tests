import test_tabs { css }
import ../playing { open_game, open_game_after, play, wait_beats }

with test_tabs

test "a finished day is remembered, and a worse attempt doesn't replace it" {
  tab = open_game()
  play(tab, [6], 29)
  tab.reload()
  expect tab.is_visible("Late Arrivals")
  tab.click("Days")
  tab.click("Play day 1, Opening Remarks")
  play(tab, [], 29)
  expect tab.is_visible("The treaty keeps your better attempt, worth +3.")
  tab.press("escape")
  tab.click("Days")
  expect tab.texts(css("td:nth-child(3)")) == ["+3 of 5", "Not yet sat"]
  expect tab.count(css(".earned")) == 2
}

test "opening a paper stops the clock" {
  tab = open_game()
  play(tab, [], 8)
  tab.click("Days")
  wait_beats(5)
  tab.click("Close")
  expect tab.count(css(".outcome")) == 0
  tab.press("space")
  wait_beats(2)
  expect tab.count(css(".outcome")) == 1 and tab.count(css("dialog")) == 0
}

test "two tabs that play at once keep the better result" {
  (first, second) = (open_game(), open_game())
  play(first, [6, 21], 23)
  play(second, [6], 29)
  second.reload()
  second.click("Days")
  expect second.texts(css("td:nth-child(3)")) == ["+5 of 5", "Not yet sat"]
}

test "a diary that can't be read starts the conference afresh" {
  expect open_game_after("oops").is_visible("Opening Remarks")
}
