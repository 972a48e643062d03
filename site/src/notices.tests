import random
import test_tabs { BrowserTab, becomes_true, css }
import ./playing { Screen, afresh, cut_short, open_game, sketch_beat, store_marks, unsaved_choice }

with test_tabs

// Stet draws its own notices in #notices.
fn expect_the_buttons_clear(tab: BrowserTab) {
  buttons = tab.bounding_boxes(css(".masthead button, .the-button"))
  expect buttons.size == 5
  for notice in tab.bounding_boxes(css(".toasts, #notices")) {
    expect not buttons.any(it => it.overlaps(notice))
  }
}

test "a sound or a pace that can't be saved is reported, and the big button still takes its tap" {
  set_time_limit(120s)
  screen = each(Screen.phone(390, 664), :phone(360, 560), :phone(360, 720))
  tab = open_game(day: 8, screen: screen)
  tab.tap("Turn the sound on")
  tab.set_storage_full(true)
  tab.tap("Begin the sitting")
  tab.tap(each("Turn the sound off", "Pace: Steady"))
  expect becomes_true(10s, () => sketch_beat(tab) == 4) and tab.is_visible(unsaved_choice)
  expect_the_buttons_clear(tab)
  button = tab.bounding_box(css(".the-button"))
  tab.finger_down(css(".the-button"), button.width / 2.0, button.height / 2.0)
  tab.finger_up()
  expect tab.is_visible("2 yawns left") and tab.is_visible(unsaved_choice)
  tab.press("s")
  expect tab.texts(css(".outcome"))[0] == "Passed with 6 arms"
}

test "on a narrow phone, neither one notice nor two cover the top buttons or the big one" {
  set_time_limit(120s)
  screen = each(Screen.phone(360, 720), :phone(360, 560))
  tab = open_game(screen: screen, stored: [("diary", cut_short)], is_muted: false)
  expect tab.is_visible(afresh)
  expect_the_buttons_clear(tab)
  tab.set_storage_full(true)
  tab.tap("Turn the sound off")
  expect tab.is_visible(afresh) and tab.is_visible(unsaved_choice)
  expect_the_buttons_clear(tab)
}

test "with every notice up, in any window and however it's scrolled, those buttons are clear" {
  set_time_limit(120s)
  (least, most) = each(
    (Screen.phone(360, 550), (900, 1000)),
    (:phone(640, 280), (1100, 520)),
    (:desktop(500, 550), (1500, 900)),
  )
  tab = open_game(screen: least, stored: [("diary", cut_short)])
  store_marks(tab, 1, [28])
  tab.set_storage_full(true)

  // Skip stops at the first day's last vote.
  for key in ["s", "m"] { tab.press(key) }
  expect [afresh, unsaved_choice, "Open the treaty"].all(it => tab.is_visible(it))
  (least_width, least_height) = least.size()
  var rng = random.new(least_width), width = least_width, height = least_height
  for _ in 0..8 {
    tab.resize(width, height)
    for down in [-2000, rng.below(400), 2000] {
      tab.scroll_by(css(".the-button"), 0.0, F64(down))
      expect_the_buttons_clear(tab)
      list = tab.bounding_box(css(".toasts"))
      expect list.y >= 0.0 and list.y + list.height <= F64(height)
    }

    width = least_width + rng.below(most.0 - least_width)
    height = least_height + rng.below(most.1 - least_height)
  }
}
