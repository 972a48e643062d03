import test_tabs { css }
import ../playing { open_game, play, read_treaty, wait_beats }

with test_tabs

test "the agenda says what each item is worth and what it needs" {
  tab = open_game()
  expect tab.texts(css(".agenda .motion"))[1] == "All geese shall be made admirals"
  expect tab.texts(css(".agenda .worth")) == ["+3", "−3", "+2"]
  expect tab.texts(css(".agenda .terms")) == ["Needs 2 arms", "Needs 2 arms", "Needs 3 arms"]
  expect tab.texts(css(".agenda .score")) == ["0 of 5"]
}

test "the chair counts the arms that are drawn, and the agenda records each result" {
  tab = open_game()
  play(tab, [6], until: 9)
  expect tab.texts(css(".bubble")) == ["Item 1. The war shall be called off. Those in favor…?"]
  wait_beats(1)
  expect tab.count(css(".arm.raised")) == 3
  expect tab.texts(css(".bubble")) == ["3 arms. Such enthusiasm! The ayes have it."]
  expect tab.texts(css(".agenda .score")) == ["+3 of 5"]

  wait_beats(14)
  tab.click("Yawn")
  wait_beats(2)
  expect tab.count(css(".arm.raised")) == 2
  expect tab.texts(css(".bubble")) == ["Only 2 arms. The motion fails."]
  expect tab.texts(css(".agenda .terms"))
    == ["Passed with 3 arms", "Failed with 0 of 2 arms", "Failed with 2 of 3 arms"]
}

test "an amendment names its own day's failed item, and leaves an earlier day's clause alone" {
  set_time_limit(120s)
  tab = open_game(day: 11, after: [(9, [4, 20, 39])])
  before = read_treaty(tab)
  play(tab, [21])
  expect tab.texts(css(".agenda .outcome"))[3] == "Passed with 5 arms, but item 1 had failed"
  expect tab.has_text(css(".minutes .total"), "Worth 0 of")
  tab.press("escape")
  expect before.has("Glaciers shall be preserved.") and read_treaty(tab) == before
  tab.click("How to play")
  expect tab.has_text(css(".handbook"), "An amendment belongs to the item on its own day's agenda.")
}

test "only the first day has advice under its agenda" {
  day = each(1, 2, 3, 5)
  expect open_game(day: day).is_visible("Your first day?") == (day == 1)
}
