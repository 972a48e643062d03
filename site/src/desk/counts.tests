// Whether the notes' counts can be read. What they say is in notes.tests.
import test_tabs { BrowserTab, css }
import ../playing { Screen, counts, visit_on }

with test_tabs

fn expect_clear_counts(tab: BrowserTab) {
  chart = tab.bounding_box(css(".chart"))
  boxes = tab.bounding_boxes(css(".count"))
  for index, box in boxes {
    expect chart.x <= box.x and box.x + box.width <= chart.x + chart.width
    expect not boxes[..index].any(it => it.overlaps(box))
  }

  expect not tab.overflows_horizontally(css(".count"))
}

test "on a short phone held sideways, the plenary's counts are clear, and beside the button" {
  set_time_limit(120s)
  tab = visit_on(each(Screen.phone(800, 280), :phone(667, 320), :phone(640, 280)), 8)
  tab.store(:local, "marks", `{"by_day":[[8,[4,21,45]]]}`)
  expect counts(tab, "as-planned") == "6/5 4/3 1/2 3/3 3/3 0/3 3/3 3/3"
  expect_clear_counts(tab)
  tab.scroll_by(css(".hall"), 0.0, tab.bounding_box(css(".notes")).y)
  (notes, button) = (tab.bounding_box(css(".notes")), tab.bounding_box(css(".the-button")))
  expect notes.x + notes.width < button.x and notes.y < button.y < notes.y + notes.height
}
