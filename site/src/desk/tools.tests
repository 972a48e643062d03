import test_tabs { css }
import ../playing {
  click_beat, day_length, marks_shown, move_sketch, open_game, pencil, plan_worth, play,
  point_at_beat, sketch_beat, wait_beats,
}

with test_tabs

type Way = mouse | key | button

test "a click on the chart, Y and the button each pencil in a mark, and rub it out again" {
  way = each(Way.all)
  tab = open_game()
  for shown in ["18", "", "18"] {
    match way {
      :mouse => tab.click(css(".vote.ridiculous .item-number"))
      :key => pencil(tab, [18])
      :button => {
        move_sketch(tab, 18)
        tab.click("Pencil in")
      }
    }

    expect marks_shown(tab) == shown
  }
}

test "a click rubs out a missed mark, and one on an unmarked past beat changes nothing" {
  set_time_limit(120s)
  tab = open_game()
  pencil(tab, [6, 21])
  play(tab, [], until: 12)
  tab.press("p")
  click_beat(tab, 9)
  expect marks_shown(tab) == "6 21"
  click_beat(tab, 6)
  expect marks_shown(tab) == "21" and plan_worth(tab) == "The plan is worth +2 of 5"
  tab.click("Back")
  expect sketch_beat(tab) == 0
  tab.reload()
  expect marks_shown(tab) == "21"
}

test "a click rubs out a used mark, and doesn't take back its yawn" {
  set_time_limit(120s)
  tab = open_game()
  pencil(tab, [6, 21])
  play(tab, [6], until: 12)
  tab.press("p")
  click_beat(tab, 6)
  expect marks_shown(tab) == "21" and tab.is_visible("1 yawn left")
  expect tab.texts(css(".outcome")) == ["Passed with 3 arms"]
  expect plan_worth(tab) == "The plan is worth +5 of 5"
  tab.click("Back")
  expect sketch_beat(tab) == 4
}

test "a click goes by the pointer, to the very edge of a beat, wherever a key puts the sketch" {
  set_time_limit(120s)
  tab = open_game()
  beat_width = tab.bounding_box(css(".chart")).width / F64(day_length(tab))
  for beat in 1..day_length(tab) by 3 {
    for (x, shown) in [(0.1, "{beat}"), (beat_width - 0.1, "")] {
      tab.point_at(css(".chart"), beat_width * F64(beat) + x, 30.0)
      tab.pointer_down()
      tab.press("left")
      tab.pointer_up()
      expect marks_shown(tab) == shown
    }
  }
}

test "a press that's let go off the chart changes no mark" {
  set_time_limit(120s)
  tab = open_game()
  chart = tab.bounding_box(css(".chart"))
  for (x, y) in [
    (-9.0, 30.0),
    (chart.width + 9.0, 30.0),
    (99.0, -9.0),
    (99.0, chart.height + 9.0),
  ] {
    point_at_beat(tab, 14)
    tab.pointer_down()
    tab.point_at(css(".chart"), x, y)
    tab.pointer_up()
    expect marks_shown(tab) == ""
  }
}

test "a tap or a right click on the chart only moves the sketch" {
  tab = open_game()
  column = css(".vote.ridiculous .item-number")
  if each(true, false) { tab.tap(column) } else { tab.right_click(column) }
  expect sketch_beat(tab) == 18 and marks_shown(tab) == ""
}

test "a double click in the minutes leaves no mark on the chart behind them" {
  set_time_limit(120s)
  label = each("Back", "Try again", "On to day 2")
  tab = open_game()
  tab.double_click("Skip")
  button = css(".minutes button", text: label)
  expect tab.bounding_box(button).overlaps(tab.bounding_box(css(".chart")))
  tab.double_click(button)
  expect tab.count(css("dialog")) == 0 and marks_shown(tab) == ""
}

test "two buttons move the sketch a beat either way" {
  tab = open_game()
  for _ in 0..3 { tab.click("Sketch a beat later") }
  tab.click("Sketch a beat earlier")
  expect sketch_beat(tab) == 2 and tab.attribute(css(".own .sketch"), "x") == "2"
}

test "a held key pencils once" {
  key = each("y", "enter")
  tab = open_game()
  tab.focus("Pencil in")
  tab.key_down(key)
  tab.key_repeat(key)
  tab.key_up(key)
  expect marks_shown(tab) == "0"
}

test "a refusal says why, until the sketch moves or the marks change" {
  tab = open_game()
  pencil(tab, [6])
  for beat in [5, 7] {
    pencil(tab, [beat])
    expect tab.texts(css(".refusal")) == ["Too close to another yawn."]
  }

  tab.press("right")
  expect tab.count(css(".refusal")) == 0
  pencil(tab, [21])
  for beat in [14, 22] {
    pencil(tab, [beat])
    expect tab.texts(css(".refusal")) == ["No yawns left to pencil in."]
  }

  expect marks_shown(tab) == "6 21"
  tab.click("Rub out all")
  expect marks_shown(tab) == "" and tab.count(css(".refusal")) == 0
}

test "marks are made in a recess, but not while the clock runs or after the adjournment" {
  tab = open_game()
  play(tab, [], until: 2)
  tab.press("y")
  expect marks_shown(tab) == "" and tab.is_disabled("Pencil in")
  tab.press("p")
  pencil(tab, [2])
  tab.press("p")
  expect marks_shown(tab) == "2" and tab.is_disabled("Rub out all")
  wait_beats(day_length(tab) - 1)
  tab.press("escape")
  tab.press("y")
  expect tab.is_visible("Play again") and marks_shown(tab) == "2"
}

test "a mark never yawns for the clerk" {
  tab = open_game()
  pencil(tab, [6, 21])
  play(tab, [])
  expect tab.is_visible("Nothing was agreed. Nobody noticed.")
  tab.press("escape")
  expect marks_shown(tab, kind: ".missed") == "6 21" and tab.is_visible("2 yawns left")
}

test "the plenary's plan can be pencilled in by taps alone, upright or sideways" {
  set_time_limit(120s)
  (width, height) = each((390, 800), (844, 390))
  tab = open_game(day: 8, screen: :phone(width, height))
  for (beat, column) in [(4, 1), (21, 3), (45, 6)] {
    before = marks_shown(tab)
    tab.tap(css(".vote .item-number", text: "{column}"))
    expect marks_shown(tab) == before
    steps = beat - sketch_beat(tab)
    for _ in 0..steps.abs() {
      tab.tap(if steps > 0 { "Sketch a beat later" } else { "Sketch a beat earlier" })
    }

    tab.tap("Pencil in")
  }

  expect marks_shown(tab) == "4 21 45" and plan_worth(tab) == "The plan is worth +16 of 16"
}
