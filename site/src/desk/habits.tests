import test_tabs { css, role, wait }
import ../playing { Device, open_game }
import ../rules/conference

with test_tabs

test "a delegate's habits are given beside their name" {
  tab = open_game()
  expect tab.attribute(css(".labels .lane", text: "San Siesta"), "data-tip")
    == "Yawns 3 beats after seeing one, raises 1 arm for 5, and is then immune for 4."
}

test "a tap on a nation's name shows its habits" {
  tab = open_game(screen: :phone(390, 800))
  tab.tap(css(".labels .lane", text: "San Siesta"))
  wait(1s)
  expect tab.is_visible(
    "Yawns 3 beats after seeing one, raises 1 arm for 5, and is then immune for 4."
  )
}

test "habits that reach down to the big button don't take its tap" {
  set_time_limit(120s)
  tab = open_game(day: 8, screen: :phone(360, 550))
  tab.tap(css(".labels .lane", text: "Lower Duvet"))
  (panel, button) = (tab.bounding_box(role(:tooltip)), tab.bounding_box(css(".the-button")))
  expect panel.y + panel.height > button.y + 4.0
  tab.finger_down(css(".the-button"), panel.x + panel.width / 2.0 - button.x, 2.0)
  tab.finger_up()
  expect tab.is_visible("Yawn")
}

test "any device gets each nation's own habits, one at a time, until it moves on" {
  set_time_limit(120s)
  device = each(Device.all)
  tab = if device == :finger { open_game(screen: :phone(390, 800)) } else { open_game() }
  if device == :keyboard { tab.focus("Turn the sound on") }
  for delegate in conference.day(1).delegates {
    name = css(".labels .lane", text: delegate.nation.title)
    match device {
      :mouse => tab.hover(name)
      :keyboard => tab.press("tab")
      :finger => tab.tap(name)
    }

    wait(1s)
    expect tab.texts(role(:tooltip)) == [describe(delegate.nation)]
    if device == :finger {
      expect not tab.bounding_box(role(:tooltip)).overlaps(tab.bounding_box(css(".labels")))
    }
  }

  // Each name is level with its lane of the chart.
  expect tab.bounding_boxes(css(".labels .lane")).map(it => it.y)
    == tab.bounding_boxes(css(".chart .lane")).map(it => it.y)

  match device {
    :mouse => tab.click("Begin the sitting")
    :keyboard => tab.press("space")
    :finger => tab.tap("Begin the sitting")
  }

  wait(1s)
  expect tab.count(role(:tooltip)) == 0 and tab.is_visible("Yawn")
}
