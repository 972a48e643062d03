import test_tabs { css }
import ../playing {
  choose_day, click_beat, day_length, marks_shown, open_game, pencil, plan_worth, play,
  point_at_beat, read_treaty, sketch, sketch_beat, wait_beats,
}

with test_tabs

type Way = mouse | key | button

test "a click on the chart, Y and the button each pencil in a mark, and rub it out again" {
  way = each(Way.all)
  tab = open_game()
  for shown in ["18", "", "18"] {
    match way {
      :mouse => tab.click(css(".vote.ridiculous .item-number"))
      :key => pencil(tab, [18])
      :button => {
        sketch(tab, 18)
        tab.click("Pencil in")
      }
    }

    expect marks_shown(tab) == shown
  }
}

test "a click rubs out a missed mark, and one on an unmarked past beat changes nothing" {
  set_time_limit(120s)
  tab = open_game()
  pencil(tab, [6, 21])
  play(tab, [], until: 12)
  tab.press("p")
  click_beat(tab, 9)
  expect marks_shown(tab) == "6 21"
  click_beat(tab, 6)
  expect marks_shown(tab) == "21" and plan_worth(tab) == "The plan is worth +2 of 5"
  tab.click("Back")
  expect sketch_beat(tab) == 0
  tab.reload()
  expect marks_shown(tab) == "21"
}

test "a click rubs out a used mark, and doesn't take back its yawn" {
  set_time_limit(120s)
  tab = open_game()
  pencil(tab, [6, 21])
  play(tab, [6], until: 12)
  tab.press("p")
  click_beat(tab, 6)
  expect marks_shown(tab) == "21" and tab.is_visible("1 yawn left")
  expect tab.texts(css(".outcome")) == ["Passed with 3 arms"]
  expect plan_worth(tab) == "The plan is worth +5 of 5"
  tab.click("Back")
  expect sketch_beat(tab) == 4
}

test "a click goes by the pointer, to the very edge of a beat, wherever a key puts the sketch" {
  set_time_limit(120s)
  tab = open_game()
  beat_width = tab.bounding_box(css(".chart")).width / F64(day_length(tab))
  for beat in 1..day_length(tab) by 3 {
    for (x, shown) in [(0.1, "{beat}"), (beat_width - 0.1, "")] {
      tab.point_at(css(".chart"), beat_width * F64(beat) + x, 30.0)
      tab.pointer_down()
      tab.press("left")
      tab.pointer_up()
      expect marks_shown(tab) == shown
    }
  }
}

test "a press that's let go off the chart changes no mark" {
  set_time_limit(120s)
  tab = open_game()
  chart = tab.bounding_box(css(".chart"))
  for (x, y) in [
    (-9.0, 30.0),
    (chart.width + 9.0, 30.0),
    (99.0, -9.0),
    (99.0, chart.height + 9.0),
  ] {
    point_at_beat(tab, 14)
    tab.pointer_down()
    tab.point_at(css(".chart"), x, y)
    tab.pointer_up()
    expect marks_shown(tab) == ""
  }
}

test "a tap or a right click on the chart only moves the sketch" {
  tab = open_game()
  column = css(".vote.ridiculous .item-number")
  if each(true, false) { tab.tap(column) } else { tab.right_click(column) }
  expect sketch_beat(tab) == 18 and marks_shown(tab) == ""
}

test "a double click in the minutes leaves no mark on the chart behind them" {
  set_time_limit(120s)
  label = each("Back", "Try again", "On to day 2")
  tab = open_game()
  tab.double_click("Skip")
  button = css(".minutes button", text: label)
  expect tab.bounding_box(button).overlaps(tab.bounding_box(css(".chart")))
  tab.double_click(button)
  expect tab.count(css("dialog")) == 0 and marks_shown(tab) == ""
}

test "two buttons move the sketch a beat either way" {
  tab = open_game()
  for _ in 0..3 { tab.click("Sketch a beat later") }
  tab.click("Sketch a beat earlier")
  expect sketch_beat(tab) == 2 and tab.attribute(css(".own .sketch"), "x") == "2"
}

test "a held key pencils once" {
  key = each("y", "enter")
  tab = open_game()
  tab.focus("Pencil in")
  tab.key_down(key)
  tab.key_repeat(key)
  tab.key_up(key)
  expect marks_shown(tab) == "0"
}

test "a refusal says why, until the sketch moves or the marks change" {
  tab = open_game()
  pencil(tab, [6])
  for beat in [5, 7] {
    pencil(tab, [beat])
    expect tab.texts(css(".refusal")) == ["Too close to another yawn."]
  }

  tab.press("right")
  expect tab.count(css(".refusal")) == 0
  pencil(tab, [21])
  for beat in [14, 22] {
    pencil(tab, [beat])
    expect tab.texts(css(".refusal")) == ["No yawns left to pencil in."]
  }

  expect marks_shown(tab) == "6 21"
  tab.click("Rub out all")
  expect marks_shown(tab) == "" and tab.count(css(".refusal")) == 0
}

test "marks are made in a recess, but not while the clock runs or after the adjournment" {
  tab = open_game()
  play(tab, [], until: 2)
  tab.press("y")
  expect marks_shown(tab) == "" and tab.is_disabled("Pencil in")
  tab.press("p")
  pencil(tab, [2])
  tab.press("p")
  expect marks_shown(tab) == "2" and tab.is_disabled("Rub out all")
  wait_beats(day_length(tab) - 1)
  tab.press("escape")
  tab.press("y")
  expect tab.is_visible("Play again") and marks_shown(tab) == "2"
}

test "a mark never yawns for the clerk" {
  tab = open_game()
  pencil(tab, [6, 21])
  play(tab, [])
  expect tab.is_visible("Nothing was agreed. Nobody noticed.")
  tab.press("escape")
  expect marks_shown(tab, kind: ".missed") == "6 21" and tab.is_visible("2 yawns left")
}

test "each day's marks outlast a restart, another day and a reload, and leave the treaty alone" {
  set_time_limit(120s)
  tab = open_game(after: [(1, [6, 21])])
  treaty = read_treaty(tab)
  pencil(tab, [4, 20])
  play(tab, [4], until: 5)
  tab.press("r")
  choose_day(tab, 1)
  pencil(tab, [6])
  tab.reload()
  expect marks_shown(tab) == "4 20" and read_treaty(tab) == treaty and treaty.size == 2
  choose_day(tab, 1)
  expect marks_shown(tab) == "6"
  if each(true, false) { pencil(tab, [6]) } else { tab.click("Rub out all") }
  expect marks_shown(tab) == ""
  choose_day(tab, 2)
  expect marks_shown(tab) == "4 20"

  tab.store(:local, "marks", each("oops", `{"by_day":[[2,[4,2`, `{"by_day":[[2,[4.5]]]}`))
  tab.reload()
  expect marks_shown(tab) == "" and tab.count(css(".toast, [role=alert]")) == 0
  expect read_treaty(tab) == treaty
  pencil(tab, [9])
  tab.reload()
  expect marks_shown(tab) == "9"
}

test "marks that can't be saved last until a reload, without a notice" {
  tab = open_game(after: [(1, [6, 21])])
  tab.set_storage_full(true)
  pencil(tab, [4, 20])
  expect marks_shown(tab) == "4 20" and tab.count(css(".toast, [role=alert]")) == 0
  expect not tab.screen().contains("saved")
  tab.reload()
  expect marks_shown(tab) == "" and read_treaty(tab).size == 2
}

test "stored marks that are out of order, repeated or outside the day are tidied" {
  tab = open_game()
  tab.store(:local, "marks", `{"by_day":[[1,[21,-1,6,29,6,7,28]],[0,[3]]]}`)
  expect marks_shown(tab) == "6 7 21 28" and marks_shown(tab, kind: ".crossed_out") == "7 28"
  pencil(tab, [6])
  expect marks_shown(tab, kind: ".to_come") == "7 21"
}

test "two tabs keep each other's marks, even before they've been heard of" {
  (first, second) = (open_game(day: 2), open_game(day: 2))
  choose_day(second, 1)
  pencil(first, [4])
  pencil(second, [6])
  expect first.stored(:local, "marks") == `{"by_day":[[2,[4]],[1,[6]]]}`
  first.store(:local, "marks", `{"by_day":[[2,[4]],[1,[6,21]]]}`, is_heard: false)
  pencil(first, [20])
  expect marks_shown(first) == "4 20" and marks_shown(second) == "6 21"
}
