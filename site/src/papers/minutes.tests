import test_tabs { css }
import ../playing { open_game, open_game_after, play }

with test_tabs

test "a perfect day earns three stars, and Space goes on to the next" {
  tab = open_game()
  play(tab, [6, 21], 29)
  expect tab.is_visible("A triumph of diplomacy") and tab.count(css(".earned")) == 3
  expect tab.texts(css(".minutes li span"))
    == ["The war shall be called off.", "All prisoners shall be sent home."]
  expect tab.is_visible("Worth +5 of a possible 5")
  tab.press("space")
  expect tab.is_visible("Late Arrivals") and tab.is_visible("Begin the sitting")
}

test "a ridiculous clause goes into the minutes too, and cancels out a useful one" {
  tab = open_game()
  play(tab, [4, 16], 29)
  expect tab.texts(css(".minutes li b")) == ["+3", "−3"]
  expect tab.is_visible("Worth 0 of a possible 5") and tab.count(css(".earned")) == 0
  tab.click("Try again")
  expect tab.is_visible("Opening Remarks") and tab.is_visible("2 yawns left")
}

test "a day without a yawn agrees nothing, and its minutes can be put aside" {
  tab = open_game()
  play(tab, [], 29)
  expect tab.is_visible("Nothing was agreed. Nobody noticed.")
  tab.press("escape")
  tab.click("Play again")
  play(tab, [21], 29)
  expect tab.is_visible("Worth +2 of a possible 5") and tab.count(css(".earned")) == 1
}

test "in the plenary, the absurd clause is amended into a great one" {
  set_time_limit(120s)
  tab = open_game_after("[[],[],[],[],[],[],[]]")
  expect tab.texts(css(".agenda .terms"))[5] == "Amends 4 · Needs 3 arms"
  play(tab, [4, 21, 45], 57)
  expect tab.texts(css(".minutes li span")) == [
    "All future disputes shall be settled in open court, with no armies present.",
    "Schools shall be built before palaces.",
    "Junior clerks shall be allowed to go home, on full pay.",
  ]
  expect tab.is_visible("Worth +16 of a possible 16")
}

test "the second day that couldn't be saved says so too" {
  tab = open_game()
  tab.set_storage_full(true)
  play(tab, [6, 21], 29)
  tab.click("On to day 2")
  play(tab, [4, 20], 39)
  expect tab.has_text(css("dialog"), "couldn't be saved")
}

type Trouble = no_trouble | full_storage | another_tabs_save

test "whatever has gone wrong before, a day is either saved or said not to be" {
  set_time_limit(120s)
  tab = open_game()
  for (number, first, second, length) in [(1, 6, 21, 29), (2, 4, 20, 39)] {
    trouble = each(Trouble.all)
    tab.set_storage_full(trouble == :full_storage)
    if trouble == :another_tabs_save { tab.store(:local, "diary", `{"best_yawns":[[14]]}`) }
    play(tab, [first, second], length)
    is_saved = (tab.stored(:local, "diary") else "").contains("[{first},{second}]")
    expect tab.has_text(css("dialog"), "couldn't be saved") == not is_saved
    tab.click("On to day {number + 1}")
  }
}
