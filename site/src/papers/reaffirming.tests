// The treaty says each thing once.
import random
import test_tabs { BrowserTab, css }
import ../playing { Attempt, choose_day, open_game, play }
import ../rules/conference
import ../rules/sitting

with test_tabs

fn hinted(days: [Int]) -> List<Attempt> { days.map(it => (it, conference.day(it).solution)) }

// The fair copy's headings and articles, numbered as a browser would number them.
fn fair_copy(tab: BrowserTab) -> List<Text> {
  var lines = List<Text>()
  for at, heading in tab.texts(css(".parchment h4")) {
    list = ".parchment ol:nth-of-type({at + 1})"
    start = tab.attribute(css(list), "start")?.to_int() else panic("that list has no start")
    lines.push(heading)
    for nth, article in tab.texts(css("{list} li")) { lines.push("{start + nth}. {article}") }
  }

  lines
}

// What the file has between its preamble and its signatures, without the blank lines.
fn taken_home(tab: BrowserTab) -> List<Text> {
  tab.click("Take it home")
  file = tab.downloads().last() else panic("nothing was downloaded")
  lines = file.text().lines().filter(it => not it.is_empty()).map(it => Text(it))
  lines[2..lines.size - 1].list()
}

fn expect_treaty(tab: BrowserTab, lines: [Text], summary: Str) {
  expect fair_copy(tab) == lines
  expect taken_home(tab) == lines
  expect tab.texts(css(".summary")) == ["{summary} to the world"]
}

test "a clause that's passed again gets a note, and stays in its day's minutes" {
  set_time_limit(120s)
  tab = open_game(day: 12, after: [(10, [6, 20, 39])])
  play(tab, [4, 19, 37])
  expect tab.texts(css(".minutes li span")) == [
    "Seeds shall be stored for hard times.",
    "Libraries shall be open to all, in every village.",
    "Bread shall be kept affordable.",
  ]
  expect tab.texts(css(".minutes .total")) == ["Worth +11 of a possible 11"]
  tab.click("Read the treaty")
  expect tab.texts(css(".parchment .reaffirmed")) == ["(Reaffirmed on day 12.)"]
  expect_treaty(
    tab,
    [
      "Day 10: Matters Arising",
      "1. Seeds shall be stored for hard times. (Reaffirmed on day 12.)",
      "2. Ferries shall be run on time, to every island.",
      "3. Old debts shall be forgiven.",
      "Day 12: The Subcommittee",
      "4. Libraries shall be open to all, in every village.",
      "5. Bread shall be kept affordable.",
    ],
    "5 articles, worth +22",
  )
}

// The treaty of these attempts has at least those lines.
fn expect_articles(attempts: [Attempt], some_lines: [Text], summary: Str) {
  tab = open_game(after: attempts)
  tab.click("Treaty")
  lines = fair_copy(tab)
  for line in some_lines { expect lines.has(line) }
  expect_treaty(tab, lines, summary)
}

test "a note names two later days" {
  expect_articles(
    hinted([15, 20, 24]),
    ["4. Bees shall be protected. (Reaffirmed on days 20 and 24.)"],
    "8 articles, worth +34",
  )
}

test "a note names three later days" {
  expect_articles(
    hinted([15, 20, 24, 27]),
    ["4. Bees shall be protected. (Reaffirmed on days 20, 24 and 27.)"],
    "10 articles, worth +45",
  )
}

test "a note counts four later days" {
  expect_articles(
    hinted([15, 20, 24, 27, 30]),
    [
      "4. Bees shall be protected. (Reaffirmed on 4 later days.)",
      "5. Borders shall be settled peacefully. (Reaffirmed on day 30.)",
    ],
    "12 articles, worth +57",
  )
}

const only_seeds: List<Attempt> = [(9, [2]), (10, [2]), (12, [2])]

test "a day that only reaffirms has no chapter, but its nations sign and it keeps its score" {
  tab = open_game(after: only_seeds)
  tab.click("Treaty")
  expect_treaty(
    tab,
    [
      "Day 9: Any Other Business",
      "1. Seeds shall be stored for hard times. (Reaffirmed on days 10 and 12.)",
    ],
    "1 article, worth +9",
  )
  signed = tab.texts(css(".signatures li"))
  expect signed.size == 11 and not signed.has("The Pajamas")
  expect tab.downloads()[0].text().ends_with("\nSigned by {signed.join(", ")}.\n")
  tab.click("Close")
  tab.click("Days")
  expect tab.texts(css("td:nth-child(3)"))[8..12] == ["+3 of 11", "+3 of 11", "0 of 11", "+3 of 11"]
}

test "when a better attempt drops an article, it moves to the next day that has it" {
  set_time_limit(120s)
  tab = open_game(after: only_seeds)
  choose_day(tab, 9)
  play(tab, [20])
  expect tab.texts(css(".minutes .total")) == ["Worth +6 of a possible 11"]
  lines: List<Text> = [
    "Day 9: Any Other Business",
    "1. Glaciers shall be preserved.",
    "2. Drinking water shall be kept clean.",
    "Day 10: Matters Arising",
    "3. Seeds shall be stored for hard times. (Reaffirmed on day 12.)",
  ]
  tab.click("Read the treaty")
  expect_treaty(tab, lines, "3 articles, worth +12")
  tab.reload()
  tab.click("Treaty")
  expect_treaty(tab, lines, "3 articles, worth +12")
}

test "a ridiculous clause is reaffirmed too, and another on its subject is an article of its own" {
  attempts: List<Attempt> = [(9, [10]), (11, [15])]
  tab = open_game(after: attempts + hinted([15]))
  tab.click("Treaty")
  expect_treaty(
    tab,
    [
      "Day 9: Any Other Business",
      "1. Stolen statues shall be given little hats. (Reaffirmed on day 11.)",
      "Day 15: Further Remarks",
      "2. Stolen statues shall be returned.",
      "3. Whales shall be left in peace.",
      "4. Refugees shall be given shelter.",
      "5. Bees shall be protected.",
    ],
    "5 articles, worth +6",
  )
}

test "the first eight days repeat nothing, so each has all its articles and there are no notes" {
  attempts = hinted([1, 2, 3, 4, 5, 6, 7, 8])
  var lines = List<Text>(), number = 0
  for (day, yawns) in attempts {
    played = sitting.replay(conference.day(day), yawns)
    lines.push("Day {day}: {played.day.title}")
    for article in played.articles() {
      number += 1
      lines.push("{number}. {article.text()}")
    }
  }

  tab = open_game(after: attempts)
  tab.click("Treaty")
  expect_treaty(tab, lines, "20 articles, worth +72")
}

test "a clause that comes back with or without a rider reaffirms only the article that reads so" {
  expect_articles(
    hinted([13, 14, 15, 16]),
    [
      "3. Refugees shall be given shelter. (Reaffirmed on day 15.)",
      "4. Refugees shall be given shelter, on arrival. (Reaffirmed on day 16.)",
    ],
    "9 articles, worth +44",
  )
  expect_articles(
    hinted([9, 10, 12]),
    [
      "1. Seeds shall be stored for hard times, in every nation.",
      "4. Seeds shall be stored for hard times. (Reaffirmed on day 12.)",
    ],
    "8 articles, worth +33",
  )
}

test "an amendment that several days made is shown once" {
  tab = open_game(after: hinted([14, 16, 18]))
  tab.click("Treaty")
  tab.click("Amendments")
  expect tab.texts(css("ins")) == [", on arrival", ", at no charge"]
}

test "a clause that's reworded into an earlier article reaffirms it, for its own points" {
  // Day 9's clause is worth −3, and day 15's rewording of "returned" is worth −2.
  tab = open_game(after: [(9, [10]), (15, [0, 24])])
  tab.click("Treaty")
  expect_treaty(
    tab,
    [
      "Day 9: Any Other Business",
      "1. Stolen statues shall be given little hats. (Reaffirmed on day 15.)",
    ],
    "1 article, worth −5",
  )
  tab.click("Amendments")
  expect tab.texts(css("del")) == ["returned"] and tab.texts(css("ins")) == ["given little hats"]
}

test "a clause that's reworded doesn't reaffirm the words that it lost" {
  expect_articles(
    hinted([15]) + [(30, [17])],
    ["4. Bees shall be protected.", "5. Bees shall be individually licensed."],
    "5 articles, worth +10",
  )
}

test "the handbook explains the note" {
  tab = open_game()
  tab.click("How to play")
  expect tab.has_text(css(".handbook"), "gets a note such as “(Reaffirmed on day 12.)”")
}

// Each article stands under the earliest day that passed it, with a note of the later ones. This
// model shares no code with the page's treaty.
fn model_treaty(passed: [List<Text>]) -> List<Text> {
  all_days = List.filled_by(passed.size, at => at + 1)
  var lines = List<Text>(), number = 0
  for day in all_days {
    var has_heading = false
    for text in passed[day - 1] {
      days = all_days.filter(it => passed[it - 1].has(text))
      if days[0] != day { continue }
      if not has_heading { lines.push("Day {day}: {conference.day(day).title}") }
      has_heading = true
      number += 1
      lines.push("{number}. {text}{model_note(days[1..].map(it => "{it}"))}")
    }
  }

  lines
}

fn model_note(later: [Text]) -> Text {
  last = later.last() else return ""
  if later.size >= 4 { return " (Reaffirmed on {later.size} later days.)" }
  if later.size == 1 { return " (Reaffirmed on day {last}.)" }
  " (Reaffirmed on days {later[..later.size - 1].join(", ")} and {last}.)"
}

test "after a long conference of good and bad days, the fair copy and the file match a model" {
  set_time_limit(120s)
  seed = each(1, 2, 3)
  var rng = random.new(seed)
  var attempts = List<Attempt>(), sittings = List<sitting.Sitting>()
  for number in 1..=60 {
    day = conference.day(number)
    at_random = List.filled_by(3, nth => nth * 14 + rng.below(12))
    yawns = if rng.below(2) == 0 { at_random } else { day.solution }
    attempts.push((number, yawns))
    sittings.push(sitting.replay(day, yawns))
  }

  lines = model_treaty(sittings.map(played => played.articles().map(it => it.text())))
  count = lines.count(it => not it.starts_with("Day "))
  worth = sittings.flat_map(it => it.articles()).sum(it => it.worth())
  expect lines.any(it => it.ends_with("later days.)"))
  tab = open_game(after: attempts)
  tab.click("Treaty")
  expect_treaty(tab, lines, "{count} articles, worth +{worth}")
}
