// Whether the notes' counts can be read. What they say is in notes.tests.
import test_tabs { BoundingBox, BrowserTab, css }
import ../playing { Screen, counts, open_game, revisit, store_marks }
import ../rules/conference

with test_tabs

fn middle(box: BoundingBox) -> F64 { box.x + box.width / 2.0 }

// Before the first vote, each row has a count for every column.
fn expect_clear_counts(tab: BrowserTab) {
  columns = tab.bounding_boxes(css(".vote"))
  chart = tab.bounding_box(css(".chart"))
  boxes = tab.bounding_boxes(css(".count"))
  for index, box in boxes {
    expect chart.x <= box.x and box.x + box.width <= chart.x + chart.width
    expect not boxes[..index].any(it => it.overlaps(box))
    expect (middle(box) - middle(columns[index % columns.size])).abs() < box.width / 4.0
  }

  expect not tab.overflows_horizontally(css(".count"))
}

test "on a short phone held sideways, the plenary's counts are clear, and beside the button" {
  set_time_limit(120s)
  screen = each(Screen.phone(800, 280), :phone(667, 320), :phone(640, 280))
  tab = open_game(day: 8, screen: screen)
  store_marks(tab, 8, [4, 21, 45])
  expect counts(tab, "as-planned") == "6/5 4/3 1/2 3/3 3/3 0/3 3/3 3/3"
  expect_clear_counts(tab)
  tab.scroll_by(css(".hall"), 0.0, tab.bounding_box(css(".notes")).y)
  (notes, button) = (tab.bounding_box(css(".notes")), tab.bounding_box(css(".the-button")))
  expect notes.x + notes.width < button.x and notes.y < button.y < notes.y + notes.height
}

test "on any day and at any size, every count is whole, clear of the rest, and under its column" {
  set_time_limit(120s)

  // Day 1328 is the first with a motion that needs ten arms.
  first = each(1, 4, 7, 10, 13, 16, 19)
  tab = open_game(screen: :phone(360, 550))
  for number in [first, first + 1, if first == 19 { 1328 } else { first + 2 }] {
    revisit(tab, number)
    solution = conference.day(number).solution

    // There's no room for a sketch beside the whole solution, so only a part gives all three rows.
    for (marks, rows) in [(0, 2), (solution.size, 2), (solution.size - 1, 3)] {
      store_marks(tab, number, solution[..marks])
      expect tab.count(css(".count")) == rows * tab.count(css(".vote"))
      for (width, height) in [(800, 280), (667, 320), (640, 280), (360, 550), (683, 650)] {
        tab.resize(width, height)
        expect_clear_counts(tab)
      }
    }
  }
}
