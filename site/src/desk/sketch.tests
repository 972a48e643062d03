// Moving the sketch, and making marks. notes.tests checks how they are drawn.
import test_tabs { css }
import ../playing {
  Device, bar, choose_day, counts, day_length, marks_shown, move_sketch, open_game, pencil, play,
  wait_beats,
}
import ../rules/conference
import ../rules/sitting

with test_tabs

test "the arrow keys sketch a yawn in a later beat" {
  tab = open_game()
  for key in ["right", "right", "right", "left"] { tab.press(key) }
  expect bar(tab, ".own .sketch") == "2 for 1" and tab.is_visible("If you yawn there")
}

test "any device can sketch any beat that's left, and gets the counts that the rules give" {
  set_time_limit(120s)
  device = each(Device.all)
  opening = conference.day(1)
  tab = open_game()
  play(tab, [6], until: 11)
  tab.press("p")
  beat_width = tab.bounding_box(css(".chart")).width / F64(opening.length())
  for beat in 12..opening.length() {
    x = beat_width * (F64(beat) + 0.5)
    match device {
      :mouse => tab.point_at(css(".chart"), x, 50.0)
      :keyboard => tab.press("right")
      :finger => {
        tab.finger_down(css(".chart"), x, 50.0)
        tab.finger_up()
      }
    }

    to_come = sitting.replay(opening, [6, beat]).votes()[1..]
    expect bar(tab, ".own .sketch") == "{beat} for 1"
    expect counts(tab, "sketched") == to_come.map(it => "{it.arms}/{it.item.needs}").join(" ")
  }
}

test "a held arrow key moves the sketch as far as the day's last beat, and back to this one" {
  tab = open_game()
  play(tab, [], until: 20)
  tab.press("p")
  for (key, reached) in [("right", 28), ("left", 20)] {
    tab.key_down(key)
    for _ in 0..12 { tab.key_repeat(key) }
    tab.key_up(key)
    expect bar(tab, ".own .sketch") == "{reached} for 1"
  }

  tab.press("right")
  expect bar(tab, ".own .sketch") == "21 for 1"
}

test "a running clock ignores the arrow keys, and a recess or another day starts afresh" {
  tab = open_game(day: 2)
  move_sketch(tab, 9)
  choose_day(tab, 1)
  expect bar(tab, ".own .sketch") == "0 for 1"
  move_sketch(tab, 9)
  play(tab, [], until: 2)
  tab.press("right")
  expect bar(tab, ".own .sketch") == "2 for 1"
  tab.press("p")
  expect bar(tab, ".own .sketch") == "2 for 1" and tab.is_visible("If you yawn now")
}

type Way = mouse | key | button

test "a click on the chart, Y and the button each pencil in a mark, and rub it out again" {
  way = each(Way.all)
  tab = open_game()
  for shown in ["18", "", "18"] {
    match way {
      :mouse => tab.click(css(".vote.ridiculous .item-number"))
      :key => pencil(tab, [18])
      :button => {
        move_sketch(tab, 18)
        tab.click("Pencil in")
      }
    }

    expect marks_shown(tab) == shown
  }
}

test "a refusal says why, until the sketch moves or the marks change" {
  tab = open_game()
  pencil(tab, [6])
  for beat in [5, 7] {
    pencil(tab, [beat])
    expect tab.texts(css(".refusal")) == ["Too close to another yawn."]
  }

  tab.press("right")
  expect tab.count(css(".refusal")) == 0
  pencil(tab, [21])
  for beat in [14, 22] {
    pencil(tab, [beat])
    expect tab.texts(css(".refusal")) == ["No yawns left to pencil in."]
  }

  expect marks_shown(tab) == "6 21"
  tab.click("Rub out all")
  expect marks_shown(tab) == "" and tab.count(css(".refusal")) == 0
}

test "marks are made in a recess, but not while the clock runs or after the adjournment" {
  tab = open_game()
  play(tab, [], until: 2)
  tab.press("y")
  expect marks_shown(tab) == "" and tab.is_disabled("Pencil in")
  tab.press("p")
  pencil(tab, [2])
  tab.press("p")
  expect marks_shown(tab) == "2" and tab.is_disabled("Rub out all")
  wait_beats(day_length(tab) - 1)
  tab.press("escape")
  tab.press("y")
  expect tab.is_visible("Play again") and marks_shown(tab) == "2"
}

test "a mark never yawns for the clerk" {
  tab = open_game()
  pencil(tab, [6, 21])
  play(tab, [])
  expect tab.is_visible("Nothing was agreed. Nobody noticed.")
  tab.press("escape")
  expect marks_shown(tab, kind: ".missed") == "6 21" and tab.is_visible("2 yawns left")
}
