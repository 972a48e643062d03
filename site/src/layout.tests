// Where the page's parts lie, in windows of every shape. desk/counts.tests checks the notes'
// counts, and test/large_type.py the fit with larger type.
import random
import test_tabs { BrowserTab, becomes_true, css }
import ./playing {
  Screen, afresh, cut_short, open_game, plan_worth, revisit, sketch_beat, store_marks,
  unsaved_choice,
}

with test_tabs

// The windows from one of the smallest sizes up to a large one of the same sort.
data Windows { least: Screen, most: (Int, Int) }

// These are upright phones, sideways phones, tablets, and narrow, short and large desktop windows.
const every_sort = [
  Windows { least: :phone(360, 550), most: (600, 1000) },
  Windows { least: :phone(640, 280), most: (1100, 520) },
  Windows { least: :phone(600, 550), most: (1400, 1400) },
  Windows { least: :desktop(500, 550), most: (900, 900) },
  Windows { least: :desktop(900, 550), most: (1500, 660) },
  Windows { least: :desktop(900, 660), most: (2000, 1200) },
]

// The smallest size, and then `count` more at random.
fn Windows.draw_sizes(self, count: Int) -> List<(Int, Int)> {
  (width, height) = @least.size()
  var rng = random.new(width + height), sizes: List<(Int, Int)> = [(width, height)]
  for _ in 0..count {
    sizes.push((width + rng.below(@most.0 - width), height + rng.below(@most.1 - height)))
  }

  sizes
}

fn is_in_window(tab: BrowserTab, selector: Str, width: Int, height: Int) -> Bool {
  box = tab.bounding_box(css(selector))
  box.x >= 0.0
    and box.y >= 0.0
    and box.x + box.width <= F64(width)
    and box.y + box.height <= F64(height)
}

// Whether all of that part is in the window, and none of it is behind the big button.
fn shows_with_the_button(tab: BrowserTab, selector: Str, size: (Int, Int)) -> Bool {
  (width, height) = size
  is_in_window(tab, selector, width, height)
    and is_in_window(tab, ".the-button", width, height)
    and not tab.bounding_box(css(selector)).overlaps(tab.bounding_box(css(".the-button")))
}

// ---- The three layouts

type Layout = wide | one_column | sideways

test "each layout begins and ends at its own size of window" {
  set_time_limit(120s)
  (width, height, layout) = each(
    (896, 700, Layout.one_column),
    (800, 513, :one_column),
    (897, 700, :wide),
    (1000, 513, :wide),
    (1000, 512, :sideways),
    (800, 512, :sideways),
  )
  tab = open_game(day: 8, screen: :desktop(width, height))
  (hall, notes) = (tab.bounding_box(css(".hall")), tab.bounding_box(css(".notes")))
  (agenda, button) = (tab.bounding_box(css(".agenda")), tab.bounding_box(css(".the-button")))
  is_agenda_below = agenda.y >= notes.y + notes.height and agenda.x == notes.x
  expect is_agenda_below == (layout != :wide)
  match layout {
    :wide => {
      expect agenda.x >= hall.x + hall.width and agenda.y == hall.y
      expect button.x == agenda.x and button.y >= agenda.y + agenda.height
    }
    :one_column => {
      dock = tab.bounding_box(css(".dock"))
      expect dock.y + dock.height == F64(height) and dock.overlaps(button)
      tab.scroll_by(css(".hall"), 0.0, 2000.0)
      expect tab.bounding_box(css(".hall")).y < hall.y
      expect tab.bounding_box(css(".the-button")) == button
    }
    :sideways => expect button.x >= hall.x + hall.width and button.y == hall.y
  }
}

// ---- A first visit

fn expect_a_good_first_visit(tab: BrowserTab, size: (Int, Int)) {
  expect not tab.overflows_horizontally(css("html"))
  for part in [".masthead", ".hall", ".memo"] { expect shows_with_the_button(tab, part, size) }
  tab.scroll_by(css(".hall"), 0.0, tab.bounding_box(css(".chart")).y - 2.0)
  expect shows_with_the_button(tab, ".chart", size)
}

test "a small window opens on the hall, the memo and the button, and can show the chart with it" {
  set_time_limit(120s)
  screen = each(
    Screen.phone(320, 550),
    :phone(360, 550),
    :phone(360, 560),
    :phone(375, 553),
    :desktop(360, 760),
    :desktop(683, 650),
    :desktop(844, 390),
    :desktop(1280, 660),
  )
  expect_a_good_first_visit(open_game(day: each(1, 8, 20), screen: screen), screen.size())
}

test "any window from the smallest sizes up gives as good a first visit, on any day" {
  set_time_limit(120s)
  windows = each(every_sort)
  tab = open_game(screen: windows.least)
  var rng = random.new(windows.most.0)
  for at, size in windows.draw_sizes(10) {
    tab.resize(size.0, size.1)

    // The smallest window gets the longest agenda.
    revisit(tab, if at == 0 { 8 } else { 1 + rng.below(20) })
    expect_a_good_first_visit(tab, size)
  }
}

test "on any phone held sideways, the button is in view with the hall, and with the notes" {
  set_time_limit(120s)

  // The eighth day has the longest agenda, and the tenth has the most nations.
  tab = open_game(day: each(1, 5, 8, 10), screen: :phone(844, 390))
  for (width, height) in [(667, 375), (740, 360), (844, 340), (844, 390), (932, 430)] {
    tab.resize(width, height)
    tab.scroll_by(css(".the-button"), 0.0, -2000.0)
    for part in [".hall", ".notes"] {
      if part == ".notes" {
        tab.scroll_by(css(".the-button"), 0.0, tab.bounding_box(css(part)).y - 10.0)
      }

      expect is_in_window(tab, part, width, height)
      expect is_in_window(tab, ".the-button", width, height)
      expect not tab.bounding_box(css(part)).overlaps(tab.bounding_box(css(".controls")))
    }

    expect not tab.overflows_horizontally(css("html, .controls"))
    expect tab.bounding_box(css(".agenda")).height > tab.bounding_box(css(".agenda ol")).height
  }
}

// ---- With a plan

// Gives the plenary three marks, and has a fourth refused.
fn fill_the_notes(tab: BrowserTab) {
  store_marks(tab, 8, [4, 21, 45])
  tab.press("y")
  expect plan_worth(tab) is not none and tab.is_visible("No yawns left to pencil in.")
}

test "the plenary with three marks fits a laptop, and nothing moves as they're made" {
  set_time_limit(120s)
  tab = open_game(day: 8, screen: :desktop(1280, 800))
  parts = css(".hall, .notes, .chart, .chart .lane, .tools button, .controls")
  before = tab.bounding_boxes(parts)
  fill_the_notes(tab)
  expect tab.bounding_boxes(parts) == before
  expect is_in_window(tab, ".page", 1280, 800)
  expect tab.bounding_boxes(css(".labels .tally")).map(it => it.y)
    == tab.bounding_boxes(css(".chart .tally")).map(it => it.y)
}

test "with a plan, a phone has the hall and the button on its first screen, and the tools near the notes" {
  set_time_limit(120s)
  tab = open_game(day: 8, screen: :phone(390, 800))
  fill_the_notes(tab)
  for (width, height) in [
    (360, 740), (360, 800), (390, 690), (390, 800), (430, 800), (667, 375), (844, 390),
  ] {
    tab.resize(width, height)
    expect is_in_window(tab, ".hall", width, height)
    expect is_in_window(tab, ".the-button", width, height)
    expect not tab.overflows_horizontally(css("html, .tools"))

    (notes, tools) = (tab.bounding_box(css(".notes")), tab.bounding_box(css(".tools")))
    expect 0.0 <= tools.y - notes.y - notes.height < 10.0
    expect not tab.bounding_box(css(".remarks")).overlaps(tab.bounding_box(css(".pencil")))
  }
}

// ---- With notices up

// Stet draws its own notices in #notices.
fn expect_the_buttons_clear(tab: BrowserTab) {
  buttons = tab.bounding_boxes(css(".masthead button, .the-button"))
  expect buttons.size == 5
  for notice in tab.bounding_boxes(css(".toasts, #notices")) {
    expect not buttons.any(it => it.overlaps(notice))
  }
}

test "a sound or a pace that can't be saved is reported, and the big button still takes its tap" {
  set_time_limit(120s)
  screen = each(Screen.phone(390, 664), :phone(360, 560), :phone(360, 720))
  tab = open_game(day: 8, screen: screen)
  tab.tap("Turn the sound on")
  tab.set_storage_full(true)
  tab.tap("Begin the sitting")
  tab.tap(each("Turn the sound off", "Pace: Steady"))
  expect becomes_true(10s, () => sketch_beat(tab) == 4) and tab.is_visible(unsaved_choice)
  expect_the_buttons_clear(tab)
  button = tab.bounding_box(css(".the-button"))
  tab.finger_down(css(".the-button"), button.width / 2.0, button.height / 2.0)
  tab.finger_up()
  expect tab.is_visible("2 yawns left") and tab.is_visible(unsaved_choice)
  tab.press("s")
  expect tab.texts(css(".outcome"))[0] == "Passed with 6 arms"
}

test "on a narrow phone, neither one notice nor two cover the top buttons or the big one" {
  set_time_limit(120s)
  screen = each(Screen.phone(360, 720), :phone(360, 560))
  tab = open_game(screen: screen, stored: [("diary", cut_short)], is_muted: false)
  expect tab.is_visible(afresh)
  expect_the_buttons_clear(tab)
  tab.set_storage_full(true)
  tab.tap("Turn the sound off")
  expect tab.is_visible(afresh) and tab.is_visible(unsaved_choice)
  expect_the_buttons_clear(tab)
}

test "with every notice up, in any window and however it's scrolled, those buttons are clear" {
  set_time_limit(120s)
  windows = each(every_sort)
  tab = open_game(screen: windows.least, stored: [("diary", cut_short)])
  store_marks(tab, 1, [28])
  tab.set_storage_full(true)

  // Skip stops at the first day's last vote.
  for key in ["s", "m"] { tab.press(key) }
  expect [afresh, unsaved_choice, "Open the treaty"].all(it => tab.is_visible(it))
  var rng = random.new(windows.most.0)
  for (width, height) in windows.draw_sizes(7) {
    tab.resize(width, height)
    for down in [-2000, rng.below(400), 2000] {
      tab.scroll_by(css(".the-button"), 0.0, F64(down))
      expect_the_buttons_clear(tab)
      list = tab.bounding_box(css(".toasts"))
      expect list.y >= 0.0 and list.y + list.height <= F64(height)
    }
  }
}
