import test_tabs { css }
import ../playing { open_game, play, settle, wait_beats }

with test_tabs

test "opening a paper stops the clock" {
  tab = open_game()
  play(tab, [], until: 8)
  tab.click("Days")
  wait_beats(5)
  tab.click("Close")
  expect tab.count(css(".outcome")) == 0
  tab.press("space")
  settle()
  wait_beats(2)
  expect tab.count(css(".outcome")) == 1 and tab.count(css("dialog")) == 0
}

test "in a long conference, any day so far can be chosen, and none beyond the next" {
  set_time_limit(120s)
  tab = open_game(day: 27)
  tab.click("Days")
  tab.click("Next page")
  expect tab.texts(css("td:nth-child(1)")) == ["26", "27"]
  tab.click("Play day 26, Further Remarks")
  expect tab.is_visible("Agenda for day 26")
}

test "the days can be sorted by their stars, either way, and those that tie stay in order" {
  tab = open_game(day: 4, after: [(1, [6]), (2, [4, 20])])
  tab.click("Days")
  expect [1, 2, 3, 4].map(day => tab.count(css("tr:nth-child({day}) .earned"))) == [2, 3, 0, 0]
  tab.click("Stars")
  expect tab.texts(css("td:nth-child(1)")) == ["3", "4", "1", "2"]
  tab.click("Stars")
  expect tab.texts(css("td:nth-child(1)")) == ["2", "1", "3", "4"]
}
