import random
import test_tabs { BrowserTab, css }
import ./playing { Screen, begin, marks_shown, open_game, plan_worth, play, revisit, settle, sketch_beat, store_marks, wait_beats }

with test_tabs

test "a yawn spreads round the table, and leaves the delegates immune" {
  tab = open_game()
  begin(tab)
  tab.click("Yawn")
  expect tab.count(css(".clerk.stretching")) == 1 and tab.count(css(".puff")) == 2
  expect tab.count(css(".arm.raised")) == 0
  wait_beats(2)
  expect tab.texts(css(".place-card.stretching")) == ["Kipland", "Dozania"]
  wait_beats(3)
  expect tab.texts(css(".place-card.stretching")) == ["San Siesta", "Dozania", "Upper Duvet"]
  expect tab.texts(css(".place-card.immune")) == ["Kipland"]
  expect tab.count(css(".arm.raised")) == 3
}

test "Space begins the day without yawning, and a double press spends only one yawn" {
  tab = open_game()
  tab.press("space")
  expect tab.is_visible("2 yawns left") and tab.is_visible("Yawn")
  wait_beats(2)
  tab.press("space")
  tab.press("space")
  expect tab.is_visible("1 yawn left")
}

test "nothing moves during a pause, and resuming isn't a yawn" {
  tab = open_game()
  begin(tab)
  tab.click("Yawn")
  tab.click("Pause")
  wait_beats(3)
  expect tab.count(css(".arm.raised")) == 0 and tab.is_visible("A short recess. Nobody move.")
  tab.press("space")
  settle()
  wait_beats(2)
  expect tab.count(css(".arm.raised")) == 2 and tab.is_visible("1 yawn left")
}

test "restarting in the middle of a yawn puts everything back" {
  tab = open_game()
  begin(tab)
  tab.click("Yawn")
  wait_beats(3)
  tab.press("r")
  wait_beats(3)
  expect tab.is_visible("Begin the sitting") and tab.is_visible("2 yawns left")
  expect tab.count(css(".place-card.alert")) == 4
}

test "a delegate who stretches with both arms is drawn and counted with both" {
  tab = open_game(day: 2)
  play(tab, [4], until: 14)
  expect tab.texts(css(".place-card.stretching")) == ["Lethargia"]
  expect tab.count(css(".arm.raised")) == 2
  expect tab.texts(css(".outcome")) == ["Passed with 4 arms", "Passed with 2 arms"]
}

test "a newspaper blocks its reader's line of sight until it's lowered" {
  tab = open_game(day: 5)
  play(tab, [4], until: 6)
  expect tab.count(css("[data-nation=dozania] .newspaper")) == 1
  expect tab.count(css(".sightline")) == 8 and tab.count(css(".sightline.blocked")) == 1
  expect tab.texts(css(".place-card.stretching")) == ["Kipland"]
  wait_beats(6)
  expect tab.count(css(".newspaper, .sightline.blocked")) == 0
}

test "the fullest day keeps its button in the window of a phone and of a small laptop" {
  set_time_limit(120s)
  tab = open_game(day: 8)
  for (width, height) in [(360, 760), (1280, 660)] {
    tab.resize(width, height)
    button = tab.bounding_box(css(".the-button"))
    expect button.y + button.height <= F64(height)
    expect not tab.overflows_horizontally(css("html"))
  }
}

fn is_in_window(tab: BrowserTab, selector: Str, width: Int, height: Int) -> Bool {
  box = tab.bounding_box(css(selector))
  box.x >= 0.0
    and box.y >= 0.0
    and box.x + box.width <= F64(width)
    and box.y + box.height <= F64(height)
}

// Whether all of that part is in the window, and none of it is behind the big button.
fn shows_with_the_button(tab: BrowserTab, selector: Str, size: (Int, Int)) -> Bool {
  (width, height) = size
  is_in_window(tab, selector, width, height)
    and is_in_window(tab, ".the-button", width, height)
    and not tab.bounding_box(css(selector)).overlaps(tab.bounding_box(css(".the-button")))
}

fn expect_a_good_first_visit(tab: BrowserTab, size: (Int, Int)) {
  for part in [".masthead", ".hall", ".memo"] { expect shows_with_the_button(tab, part, size) }
  tab.scroll_by(css(".hall"), 0.0, tab.bounding_box(css(".chart")).y - 2.0)
  expect shows_with_the_button(tab, ".chart", size)
}

test "a small window opens on the hall, the memo and the button, and can show the chart with it" {
  set_time_limit(120s)
  screen = each(Screen.phone(360, 550), :phone(360, 560), :phone(375, 553), :desktop(683, 650))
  expect_a_good_first_visit(open_game(day: each(1, 8, 20), screen: screen), screen.size())
}

test "a phone that's narrower still has nothing that pushes the button off its side" {
  set_time_limit(120s)
  tab = open_game(day: 8, screen: :phone(320, 550))
  expect not tab.overflows_horizontally(css("html"))
  expect_a_good_first_visit(tab, (320, 550))
}

test "any window from the smallest sizes up gives as good a first visit, on any day" {
  set_time_limit(120s)

  // These are upright phones, sideways phones, tablets, and narrow, short and large windows.
  (least, most) = each(
    (Screen.phone(360, 550), (540, 950)),
    (:phone(640, 280), (950, 520)),
    (:phone(600, 550), (1400, 1400)),
    (:desktop(500, 550), (900, 700)),
    (:desktop(900, 550), (1500, 660)),
    (:desktop(900, 660), (2000, 1200)),
  )
  var rng = random.new(least.size().0 + least.size().1)
  tab = open_game(day: 8, screen: least)
  expect_a_good_first_visit(tab, least.size())
  for _ in 0..10 {
    (width, height) = least.size()
    size = (width + rng.below(most.0 - width), height + rng.below(most.1 - height))
    tab.resize(size.0, size.1)
    revisit(tab, 1 + rng.below(20))
    expect_a_good_first_visit(tab, size)
  }
}

test "a phone that's held sideways shows the whole hall and the button" {
  set_time_limit(120s)
  tab = open_game(day: each(1, 8))
  tab.resize(844, 390)
  expect is_in_window(tab, ".hall", 844, 390) and is_in_window(tab, ".the-button", 844, 390)
}

test "on any phone held sideways, the button is in view with the hall, and with the notes" {
  set_time_limit(120s)

  // The eighth day has the longest agenda, and the tenth has the most nations.
  tab = open_game(day: each(1, 5, 8, 10), screen: :phone(844, 390))
  for (width, height) in [(667, 375), (740, 360), (844, 340), (844, 390), (932, 430)] {
    tab.resize(width, height)
    tab.scroll_by(css(".the-button"), 0.0, -2000.0)
    for part in [".hall", ".notes"] {
      if part == ".notes" {
        tab.scroll_by(css(".the-button"), 0.0, tab.bounding_box(css(part)).y - 10.0)
      }

      expect is_in_window(tab, part, width, height)
      expect is_in_window(tab, ".the-button", width, height)
      expect not tab.bounding_box(css(part)).overlaps(tab.bounding_box(css(".controls")))
    }

    expect not tab.overflows_horizontally(css("html, .controls"))
    expect tab.bounding_box(css(".agenda")).height > tab.bounding_box(css(".agenda ol")).height
  }
}

// Gives the plenary three marks, and has a fourth refused.
fn fill_the_notes(tab: BrowserTab) {
  store_marks(tab, 8, [4, 21, 45])
  tab.press("y")
  expect plan_worth(tab) is not none and tab.is_visible("No yawns left to pencil in.")
}

test "the plenary with three marks fits a laptop, and nothing moves as they're made" {
  set_time_limit(120s)
  tab = open_game(day: 8, screen: :desktop(1280, 800))
  parts = css(".hall, .notes, .chart, .chart .lane, .tools button, .controls")
  before = tab.bounding_boxes(parts)
  fill_the_notes(tab)
  expect tab.bounding_boxes(parts) == before
  expect is_in_window(tab, ".page", 1280, 800)
  expect tab.bounding_boxes(css(".labels .tally")).map(it => it.y)
    == tab.bounding_boxes(css(".chart .tally")).map(it => it.y)
}

test "with a plan, a phone has the hall and the button on its first screen, and the tools near the notes" {
  set_time_limit(120s)
  tab = open_game(day: 8, screen: :phone(390, 800))
  fill_the_notes(tab)
  for (width, height) in [
    (360, 740), (360, 800), (390, 690), (390, 800), (430, 800), (667, 375), (844, 390),
  ] {
    tab.resize(width, height)
    expect is_in_window(tab, ".hall", width, height)
    expect is_in_window(tab, ".the-button", width, height)
    expect not tab.overflows_horizontally(css("html, .tools"))

    (notes, tools) = (tab.bounding_box(css(".notes")), tab.bounding_box(css(".tools")))
    expect 0.0 <= tools.y - notes.y - notes.height < 10.0
    expect not tab.bounding_box(css(".remarks")).overlaps(tab.bounding_box(css(".pencil")))
  }
}

test "the plenary's plan can be pencilled in by taps alone, upright or sideways" {
  set_time_limit(120s)
  (width, height) = each((390, 800), (844, 390))
  tab = open_game(day: 8, screen: :phone(width, height))
  for (beat, column) in [(4, 1), (21, 3), (45, 6)] {
    before = marks_shown(tab)
    tab.tap(css(".vote .item-number", text: "{column}"))
    expect marks_shown(tab) == before
    steps = beat - sketch_beat(tab)
    for _ in 0..steps.abs() {
      tab.tap(if steps > 0 { "Sketch a beat later" } else { "Sketch a beat earlier" })
    }

    tab.tap("Pencil in")
  }

  expect marks_shown(tab) == "4 21 45" and plan_worth(tab) == "The plan is worth +16 of 16"
}

test "no run of random clicks and keys breaks the page" {
  set_time_limit(120s)
  open_game(after: [(1, [6, 21]), (2, [4]), (4, [5, 15, 30])]).run_random_steps(80)
}
