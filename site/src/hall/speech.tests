import test_tabs { css }
import ../playing { day_length, open_game, play, sketch_beat, wait_beats }

with test_tabs

test "a ruling stays up for three beats, and then the chair goes on to the next item or adjourns" {
  tab = open_game()
  play(tab, [], until: 10)
  for _ in 10..=12 {
    expect tab.texts(css(".bubble")) == ["Not one arm. Is anybody there? The motion fails."]
    wait_beats(1)
  }

  expect tab.texts(css(".bubble")) == ["Item 2. All geese shall be made admirals. Those in favor…?"]
  wait_beats(day_length(tab) - 13)
  expect sketch_beat(tab) == 29
  expect tab.texts(css(".bubble")) == ["A most lively debate. We are adjourned."]
}
