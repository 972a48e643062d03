import test_tabs { css }
import ../playing { open_game, play }

with test_tabs

test "a perfect day earns three stars, and Space goes on to the next" {
  tab = open_game()
  play(tab, [6, 21])
  expect tab.is_visible("A triumph of diplomacy") and tab.count(css(".earned")) == 3
  expect tab.texts(css(".minutes li span"))
    == ["The war shall be called off.", "All prisoners shall be sent home."]
  expect tab.is_visible("Worth +5 of a possible 5")
  tab.press("space")
  expect tab.is_visible("Late Arrivals") and tab.is_visible("Begin the sitting")
}

test "a ridiculous clause goes into the minutes too, and cancels out a useful one" {
  tab = open_game()
  play(tab, [4, 16])
  expect tab.texts(css(".minutes li b")) == ["+3", "−3"]
  expect tab.is_visible("Worth 0 of a possible 5") and tab.count(css(".earned")) == 0
  tab.click("Try again")
  expect tab.is_visible("Opening Remarks") and tab.is_visible("2 yawns left")
}

test "a day without a yawn agrees nothing, and its minutes can be put aside" {
  tab = open_game()
  play(tab, [])
  expect tab.is_visible("Nothing was agreed. Nobody noticed.")
  tab.press("escape")
  tab.click("Play again")
  play(tab, [21])
  expect tab.is_visible("Worth +2 of a possible 5") and tab.count(css(".earned")) == 1
}

test "in the plenary, the absurd clause is amended into a great one" {
  set_time_limit(120s)
  tab = open_game(day: 8)
  expect tab.texts(css(".agenda .terms"))[5] == "Amends 4 · Needs 3 arms"
  play(tab, [4, 21, 45])
  expect tab.texts(css(".minutes li span")) == [
    "All future disputes shall be settled in open court, with no armies present.",
    "Schools shall be built before palaces.",
    "Junior clerks shall be allowed to go home, on full pay.",
  ]
  expect tab.is_visible("Worth +16 of a possible 16")
}

test "a day that's less than perfect gets its own verdict and stars, and offers another try" {
  (beat, verdict, stars, worth) = each(
    (6, "A workable compromise", 2, "+3"),
    (21, "A frank exchange of yawns", 1, "+2"),
    (14, "Best not mentioned at home", 0, "−3"),
  )
  tab = open_game()
  play(tab, [beat])
  expect tab.is_visible(verdict) and tab.count(css(".earned")) == stars
  expect tab.texts(css(".minutes .total")) == ["Worth {worth} of a possible 5"]
  expect tab.is_focused("Try again")
}
