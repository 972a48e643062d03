import test_tabs { css }
import ../playing { open_game, play, settle, wait_beats }

with test_tabs

test "opening a paper stops the clock" {
  tab = open_game()
  play(tab, [], until: 8)
  tab.click("Days")
  wait_beats(5)
  tab.click("Close")
  expect tab.count(css(".outcome")) == 0
  tab.press("space")
  settle()
  wait_beats(2)
  expect tab.count(css(".outcome")) == 1 and tab.count(css("dialog")) == 0
}

test "in a long conference, any day so far can be chosen, and none beyond the next" {
  set_time_limit(120s)
  tab = open_game(day: 27)
  tab.click("Days")
  tab.click("Next page")
  expect tab.texts(css("td:nth-child(1)")) == ["26", "27"]
  tab.click("Play day 26, Further Remarks")
  expect tab.is_visible("Agenda for day 26")
}
