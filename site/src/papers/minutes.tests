import test_tabs { css }
import ../playing { open_game, play, wait_beats }

with test_tabs

test "a perfect day earns three stars, and Space goes on to the next" {
  tab = open_game()
  play(tab, [6, 21])
  expect tab.is_visible("A triumph of diplomacy") and tab.count(css(".earned")) == 3
  expect tab.texts(css(".minutes li span"))
    == ["The war shall be called off.", "All prisoners shall be sent home."]
  expect tab.is_visible("Worth +5 of a possible 5")
  tab.press("space")
  expect tab.is_visible("Late Arrivals") and tab.is_visible("Begin the sitting")
}

test "a ridiculous clause goes into the minutes too, and cancels out a useful one" {
  tab = open_game()
  play(tab, [4, 16])
  expect tab.texts(css(".minutes li b")) == ["+3", "−3"]
  expect tab.is_visible("Worth 0 of a possible 5") and tab.count(css(".earned")) == 0
  tab.click("Try again")
  expect tab.is_visible("Opening Remarks") and tab.is_visible("2 yawns left")
}

test "a day without a yawn agrees nothing, and its minutes can be put aside" {
  tab = open_game()
  play(tab, [])
  expect tab.is_visible("Nothing was agreed. Nobody noticed.")
  tab.press("escape")
  tab.click("Play again")
  play(tab, [21])
  expect tab.is_visible("Worth +2 of a possible 5") and tab.count(css(".earned")) == 1
}

test "in the plenary, the absurd clause is amended into a great one" {
  set_time_limit(120s)
  tab = open_game(day: 8)
  expect tab.texts(css(".agenda .terms"))[5] == "Amends 4 · Needs 3 arms"
  play(tab, [4, 21, 45])
  expect tab.texts(css(".minutes li span")) == [
    "All future disputes shall be settled in open court, with no armies present.",
    "Schools shall be built before palaces.",
    "Junior clerks shall be allowed to go home, on full pay.",
  ]
  expect tab.is_visible("Worth +16 of a possible 16")
}

test "the second day that couldn't be saved says so too" {
  tab = open_game()
  tab.set_storage_full(true)
  play(tab, [6, 21])
  tab.click("On to day 2")
  play(tab, [4, 20])
  expect tab.has_text(css("dialog"), "couldn't be saved")
}

type Trouble = no_trouble | full_storage | another_tabs_save

test "whatever has gone wrong before, a day is either saved or said not to be" {
  set_time_limit(120s)
  tab = open_game()
  for (number, first, second) in [(1, 6, 21), (2, 4, 20)] {
    trouble = each(Trouble.all)
    tab.set_storage_full(trouble == :full_storage)
    if trouble == :another_tabs_save { tab.store(:local, "diary", `{"best_yawns":[[14]]}`) }
    play(tab, [first, second])
    is_saved = (tab.stored(:local, "diary") else "").contains("[{first},{second}]")
    expect tab.has_text(css("dialog"), "couldn't be saved") == not is_saved
    tab.click("On to day {number + 1}")
  }
}

test "a warning comes with each unsaved last vote, until it's dismissed or the minutes give it" {
  tab = open_game()
  tab.set_storage_full(true)
  play(tab, [6, 21], until: 26)
  tab.click("Dismiss")
  tab.press("r")
  expect tab.count(css(".toast")) == 0
  play(tab, [6, 21], until: 26)
  expect tab.has_text(css(".toast"), "Day 1 couldn't be saved on this device.")
  wait_beats(3)
  expect tab.count(css(".toast")) == 0 and tab.has_text(css(".minutes"), "couldn't be saved")
}

test "the warning leads to the treaty, and goes once a later save has worked" {
  tab = open_game()
  tab.set_storage_full(true)
  play(tab, [6], until: 26)
  tab.click("Open the treaty")
  expect tab.texts(css(".parchment ol li")) == ["The war shall be called off."]
  tab.click("Close")
  for is_full in [true, false] {
    tab.press("r")
    tab.set_storage_full(is_full)
    play(tab, [], until: 26)
    expect tab.is_visible("Open the treaty") == is_full
  }

  expect tab.stored(:local, "diary") == `{"best_yawns":[[6]]}`
}

test "the minutes say whether the day is saved, if storage fills or clears after the last vote" {
  (was_full, is_full) = each((true, false), (false, true))
  tab = open_game()
  tab.set_storage_full(was_full)
  play(tab, [6], until: 27)
  tab.set_storage_full(is_full)
  wait_beats(2)
  expect tab.stored(:local, "diary") == `{"best_yawns":[[6]]}`
  expect tab.is_visible("Day 1 is adjourned") and not tab.screen().contains("couldn't be saved")
}
