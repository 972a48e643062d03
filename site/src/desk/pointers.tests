// What a mouse and a finger do on the chart. A pen is compared with a finger in test/pen.py.
import test_tabs { css }
import ../playing {
  bar, click_beat, day_length, marks_shown, open_game, pencil, plan_worth, play, point_at_beat,
  sketch_beat,
}

with test_tabs

test "pointing at a vote's column sketches a yawn in that beat, until the clock starts" {
  tab = open_game(screen: :desktop(1366, 800))
  tab.point_at(css(".vote.ridiculous"), 5.0, 5.0)
  expect bar(tab, ".own .sketch") == "18 for 1" and tab.is_visible("If you yawn there")
  tab.press("space")
  expect bar(tab, ".own .sketch") == "0 for 1" and tab.is_visible("If you yawn now")
}

test "in a recess, pointing at a beat that has gone by sketches a yawn in this one" {
  tab = open_game(screen: :desktop(1366, 800))
  play(tab, [], until: 20)
  tab.click("Pause")
  tab.point_at(css(".vote.ridiculous"), 5.0, 5.0)
  expect bar(tab, ".own .sketch") == "20 for 1" and tab.is_visible("If you yawn now")
}

test "a tap on the notes sketches a yawn there, which stays once the finger has gone" {
  tab = open_game(screen: :desktop(390, 800))
  tab.tap(css(".vote.ridiculous"))
  expect bar(tab, ".own .sketch") == "18 for 1" and tab.is_visible("If you yawn there")
}

test "a finger drags the sketch along, and a mouse takes it away when it leaves" {
  tab = open_game()
  width = tab.bounding_box(css(".chart")).width

  // This is clear of the nations' names, to which the browser would snap a touch.
  tab.finger_down(css(".chart"), 50.0, 50.0)
  tab.finger_move(css(".chart"), width + 10.0, 50.0)
  tab.finger_up()
  expect bar(tab, ".own .sketch") == "28 for 1"
  tab.point_at(css(".vote.ridiculous"), 5.0, 5.0)
  tab.hover("Hint")
  expect bar(tab, ".own .sketch") == "0 for 1"
}

test "a tap or a right click on the chart only moves the sketch" {
  tab = open_game()
  column = css(".vote.ridiculous .item-number")
  if each(true, false) { tab.tap(column) } else { tab.right_click(column) }
  expect sketch_beat(tab) == 18 and marks_shown(tab) == ""
}

test "a click rubs out a missed mark, and one on an unmarked past beat changes nothing" {
  set_time_limit(120s)
  tab = open_game()
  pencil(tab, [6, 21])
  play(tab, [], until: 12)
  tab.press("p")
  click_beat(tab, 9)
  expect marks_shown(tab) == "6 21"
  click_beat(tab, 6)
  expect marks_shown(tab) == "21" and plan_worth(tab) == "The plan is worth +2 of 5"
  tab.click("Back")
  expect sketch_beat(tab) == 0
  tab.reload()
  expect marks_shown(tab) == "21"
}

test "a click rubs out a used mark, and doesn't take back its yawn" {
  set_time_limit(120s)
  tab = open_game()
  pencil(tab, [6, 21])
  play(tab, [6], until: 12)
  tab.press("p")
  click_beat(tab, 6)
  expect marks_shown(tab) == "21" and tab.is_visible("1 yawn left")
  expect tab.texts(css(".outcome")) == ["Passed with 3 arms"]
  expect plan_worth(tab) == "The plan is worth +5 of 5"
  tab.click("Back")
  expect sketch_beat(tab) == 4
}

test "a click goes by the pointer, to the very edge of a beat, wherever a key puts the sketch" {
  set_time_limit(120s)
  tab = open_game()
  beat_width = tab.bounding_box(css(".chart")).width / F64(day_length(tab))
  for beat in 1..day_length(tab) by 3 {
    for (x, shown) in [(0.1, "{beat}"), (beat_width - 0.1, "")] {
      tab.point_at(css(".chart"), beat_width * F64(beat) + x, 30.0)
      tab.pointer_down()
      tab.press("left")
      tab.pointer_up()
      expect marks_shown(tab) == shown
    }
  }
}

test "a press that's let go off the chart changes no mark" {
  set_time_limit(120s)
  tab = open_game()
  chart = tab.bounding_box(css(".chart"))
  for (x, y) in [
    (-9.0, 30.0),
    (chart.width + 9.0, 30.0),
    (99.0, -9.0),
    (99.0, chart.height + 9.0),
  ] {
    point_at_beat(tab, 14)
    tab.pointer_down()
    tab.point_at(css(".chart"), x, y)
    tab.pointer_up()
    expect marks_shown(tab) == ""
  }
}

test "a double click in the minutes leaves no mark on the chart behind them" {
  set_time_limit(120s)
  label = each("Back", "Try again", "On to day 2")
  tab = open_game()
  tab.double_click("Skip")
  button = css(".minutes button", text: label)
  expect tab.bounding_box(button).overlaps(tab.bounding_box(css(".chart")))
  tab.double_click(button)
  expect tab.count(css("dialog")) == 0 and marks_shown(tab) == ""
}
