import test_tabs { css }
import ../playing { open_game, play, wait_beats }

with test_tabs

test "the agenda says what each item is worth and what it needs" {
  tab = open_game()
  expect tab.texts(css(".agenda .motion"))[1] == "All geese shall be made admirals"
  expect tab.texts(css(".agenda .worth")) == ["+3", "−3", "+2"]
  expect tab.texts(css(".agenda .terms")) == ["Needs 2 arms", "Needs 2 arms", "Needs 3 arms"]
  expect tab.texts(css(".agenda .score")) == ["0 of 5"]
}

test "the chair counts the arms that are drawn, and the agenda records each result" {
  tab = open_game()
  play(tab, [6], 9)
  expect tab.texts(css(".bubble")) == ["Item 1. The war shall be called off. Those in favor…?"]
  wait_beats(1)
  expect tab.count(css(".arm.raised")) == 3
  expect tab.texts(css(".bubble")) == ["3 arms. Such enthusiasm! The ayes have it."]
  expect tab.texts(css(".agenda .score")) == ["+3 of 5"]

  wait_beats(14)
  tab.click("Yawn")
  wait_beats(2)
  expect tab.count(css(".arm.raised")) == 2
  expect tab.texts(css(".bubble")) == ["Only 2 arms. The motion fails."]
  expect tab.texts(css(".agenda .terms"))
    == ["Passed with 3 arms", "Failed with 0 of 2 arms", "Failed with 2 of 3 arms"]
}
