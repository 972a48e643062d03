import test_tabs { css }
import ../playing { marks_shown, open_game, plan_worth, sketch_beat }

with test_tabs

test "two buttons move the sketch a beat either way" {
  tab = open_game()
  for _ in 0..3 { tab.click("Sketch a beat later") }
  tab.click("Sketch a beat earlier")
  expect sketch_beat(tab) == 2 and tab.attribute(css(".own .sketch"), "x") == "2"
}

test "a held key pencils once" {
  key = each("y", "enter")
  tab = open_game()
  tab.focus("Pencil in")
  tab.key_down(key)
  tab.key_repeat(key)
  tab.key_up(key)
  expect marks_shown(tab) == "0"
}

test "the plenary's plan can be pencilled in by taps alone, upright or sideways" {
  set_time_limit(120s)
  (width, height) = each((390, 800), (844, 390))
  tab = open_game(day: 8, screen: :phone(width, height))
  for (beat, column) in [(4, 1), (21, 3), (45, 6)] {
    before = marks_shown(tab)
    tab.tap(css(".vote .item-number", text: "{column}"))
    expect marks_shown(tab) == before
    steps = beat - sketch_beat(tab)
    for _ in 0..steps.abs() {
      tab.tap(if steps > 0 { "Sketch a beat later" } else { "Sketch a beat earlier" })
    }

    tab.tap("Pencil in")
  }

  expect marks_shown(tab) == "4 21 45" and plan_worth(tab) == "The plan is worth +16 of 16"
}
