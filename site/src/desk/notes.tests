import test_tabs { BrowserTab, css }
import ../playing {
  bar, choose_day, counts, marks_shown, move_sketch, open_game, pencil, plan_worth, play,
  store_marks, wait_beats,
}

with test_tabs

test "the sketch of a yawn comes true once it's released" {
  tab = open_game()
  play(tab, [], until: 5)
  expect bar(tab, "[data-nation=san_siesta] .sketch") == "10 for 5"
  expect counts(tab, "expected") == "0/2 0/2 0/3"
  expect counts(tab, "sketched") == "3/2 0/2 0/3"

  tab.click("Yawn")
  expect bar(tab, ".own .yawn") == "5 for 1"
  expect bar(tab, "[data-nation=san_siesta] .delay") == "7 for 3"
  expect bar(tab, "[data-nation=san_siesta] .stretch") == "10 for 5"
  expect bar(tab, "[data-nation=san_siesta] .immunity") == "15 for 4"
  expect tab.texts(css(".expected .count.passes")) == ["3/2"]
  expect counts(tab, "sketched") == ""
}

test "the sketch shows that a yawn would be wasted on immune delegates" {
  tab = open_game()
  play(tab, [5], until: 12)
  expect tab.count(css("[data-nation] .sketch")) == 0
  expect counts(tab, "sketched") == "0/2 0/3"
  wait_beats(1)
  expect bar(tab, "[data-nation] .sketch") == "15 for 3"
}

fn style(tab: BrowserTab, selector: Str) -> Text { tab.attribute(css(selector), "style") else "" }

test "a seconder is ringed in their own lane, in the middle of their vote's column" {
  // The third day has 36 beats, and the Isle of Nod has to second the vote in beat 15.
  tab = open_game(day: 3)
  expect tab.count(css(".lane .seconder")) == 3
  expect style(tab, ".vote:nth-child(2)").contains("41.66")
  expect style(tab, "[data-nation=nod] .seconder").contains("43.05")
}

test "the notes show when a newspaper is up, and who raises two arms" {
  tab = open_game(day: 5)
  expect bar(tab, "[data-nation=kipland] .reading") == "16 for 14"
  expect tab.attribute(css("[data-nation=kipland] .sketch"), "height") == "0.4"
  expect tab.attribute(css("[data-nation=pajamas] .sketch"), "height") == "0.8"
}

test "the stretches that a yawn would prevent are faded" {
  tab = open_game(day: 6)
  play(tab, [4], until: 24)
  expect bar(tab, "[data-nation=lower_duvet] .preempted:nth-child(3) .stretch") == "33 for 3"
  expect tab.count(css(".expected .ridiculous.passes")) == 3
  expect tab.count(css(".sketched .ridiculous.passes")) == 0
}

test "the notes count a plan's votes and total its worth, and sketch one more yawn on top of it" {
  tab = open_game()
  expect not tab.is_visible("As planned") and plan_worth(tab) is none
  pencil(tab, [6])
  expect tab.is_visible("As planned") and counts(tab, "as-planned") == "3/2 0/2 0/3"
  expect plan_worth(tab) == "The plan is worth +3 of 5"
  expect bar(tab, "[data-nation=san_siesta] .planned") == "11 for 5"
  for beat in [5, 6, 7] {
    move_sketch(tab, beat)
    expect tab.count(css(".chart .sketch")) == 0 and counts(tab, "sketched") == ""
  }

  move_sketch(tab, 14)
  expect counts(tab, "sketched") == "3/2 1/2 0/3"
    and bar(tab, "[data-nation] .sketch") == "16 for 3"
  pencil(tab, [21])
  expect counts(tab, "as-planned") == "3/2 0/2 3/3" and counts(tab, "expected") == "0/2 0/2 0/3"
  expect plan_worth(tab) == "The plan is worth +5 of 5"
  move_sketch(tab, 14)
  expect tab.count(css(".chart .sketch")) == 0 and tab.count(css(".chart .planned")) == 8
}

test "as a plan is followed, its stretches are inked in, and the row keeps the uncalled votes" {
  tab = open_game()
  pencil(tab, [6, 21])
  play(tab, [6], until: 21)
  expect marks_shown(tab, kind: ".used") == "6" and marks_shown(tab, kind: ".to_come") == "21"
  expect counts(tab, "as-planned") == "3/3" and counts(tab, "expected") == "3/2 0/2 0/3"
  expect plan_worth(tab) == "The plan is worth +5 of 5"
  expect bar(tab, "[data-nation=kipland] .stretch") == "8 for 3"
  expect bar(tab, "[data-nation=kipland] .planned") == "23 for 3"

  if each(true, false) { tab.click("Yawn") } else { wait_beats(1) }
  expect not tab.is_visible("As planned") and plan_worth(tab) is none
  expect tab.count(css(".chart .planned")) == 0
}

test "a plan fades the stretches that it would prevent, and so does a sketch the plan's" {
  tab = open_game(day: 6)
  pencil(tab, [24])
  play(tab, [4], until: 8)
  expect bar(tab, "[data-nation=lower_duvet] .preempted:nth-child(3) .stretch") == "33 for 3"

  choose_day(tab, 1)
  pencil(tab, [6])
  expect tab.count(css(".preempted")) == 0
  move_sketch(tab, 4)
  expect tab.count(css(".preempted .planned")) == 4
  expect bar(tab, "[data-nation=kipland] .sketch") == "6 for 3"
}

test "the legend explains newspapers and seconders only on the days that have them" {
  usual: List<Text> = ["Caught it", "Arm up (thick for two)", "Immune", "Planned", "If you yawn"]
  cases: List<(Int, List<Text>)> = [
    (1, []),
    (2, []),
    (3, ["Must second"]),
    (5, ["Reading", "Must second"]),
  ]
  (number, added) = each(cases)
  expect open_game(day: number).texts(css(".legend span")) == usual + added
}

// The side of each mark on which its beat is written.
fn sides(tab: BrowserTab) -> Text {
  numbers = tab.bounding_boxes(css(".mark b"))
  var found = List<Text>()
  for at, mark in tab.bounding_boxes(css(".mark")) {
    (number, middle) = (numbers[at], mark.x + mark.width / 2.0)
    found.push(
      if number.x > middle {
        "right"
      } else if number.x + number.width < middle {
        "left"
      } else {
        "over"
      }
    )
  }

  found.join(" ")
}

test "a mark's beat is to its right, unless the next mark or the day's end is within three beats" {
  set_time_limit(120s)
  cases: List<(List<Int>, Text)> = [
    ([6, 9], "left right"),
    ([6, 10], "right right"),
    ([25], "right"),
    ([26], "left"),
  ]
  tab = open_game()
  for (beats, expected) in cases {
    store_marks(tab, 1, beats)
    expect sides(tab) == expected
  }
}
