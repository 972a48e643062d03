import test_tabs { BrowserTab, css }
import ../playing { choose_day, open_game, play, read_treaty, settle, wait_beats }

with test_tabs

test "a finished day is remembered, and a worse attempt doesn't replace it" {
  tab = open_game()
  play(tab, [6])
  tab.reload()
  expect tab.is_visible("Late Arrivals")
  choose_day(tab, 1)
  play(tab, [])
  expect tab.is_visible("The treaty keeps your better attempt, worth +3.")
  tab.press("escape")
  tab.click("Days")
  expect tab.texts(css("td:nth-child(3)")) == ["+3 of 5", "Not yet sat"]
  expect tab.count(css(".earned")) == 2
}

test "opening a paper stops the clock" {
  tab = open_game()
  play(tab, [], until: 8)
  tab.click("Days")
  wait_beats(5)
  tab.click("Close")
  expect tab.count(css(".outcome")) == 0
  tab.press("space")
  settle()
  wait_beats(2)
  expect tab.count(css(".outcome")) == 1 and tab.count(css("dialog")) == 0
}

test "two tabs that play at once keep the better result" {
  (first, second) = (open_game(), open_game())
  play(first, [6, 21], until: 23)
  play(second, [6])
  second.reload()
  second.click("Days")
  expect second.texts(css("td:nth-child(3)")) == ["+5 of 5", "Not yet sat"]
}

test "a diary that can't be read starts the conference afresh" {
  expect open_game(stored: [("diary", `{"best_yawns":oops}`)]).is_visible("Opening Remarks")
}

fn replay_second_day(tab: BrowserTab, yawns: [Int]) {
  tab.reload()
  choose_day(tab, 2)
  play(tab, yawns)
}

test "an equal attempt leaves the treaty as it was, and the minutes say so if it differs" {
  set_time_limit(120s)
  first: List<Text> = ["Grain shall be shared in a famine.", "Lighthouses shall be kept lit."]
  tab = open_game(day: 2)
  play(tab, [4])
  expect tab.texts(css(".minutes .total")) == ["Worth +5 of a possible 7"]

  replay_second_day(tab, [4, 26])
  expect tab.count(css(".minutes li")) == 4
  expect tab.texts(css(".minutes .total"))
    == ["Worth +5 of a possible 7", "The treaty keeps your earlier attempt, also worth +5."]
  tab.press("escape")
  expect read_treaty(tab) == first
  tab.reload()
  expect read_treaty(tab) == first

  // A yawn after the last vote changes the attempt, but not its articles.
  same_articles: List<List<Int>> = [[4], [4, 37]]
  for yawns in same_articles {
    replay_second_day(tab, yawns)
    expect tab.texts(css(".minutes .total")) == ["Worth +5 of a possible 7"]
  }

  replay_second_day(tab, [4, 20])
  expect tab.texts(css(".minutes .total")) == ["Worth +7 of a possible 7"]
  tab.press("escape")
  expect read_treaty(tab) == first + ["Letters shall be delivered unopened."]
}

test "a tie at nothing is kept out of the treaty too" {
  // Passing both the war's clause and the geese's is worth as much as passing nothing.
  tab = open_game(day: 2)
  choose_day(tab, 1)
  play(tab, [4, 16])
  expect tab.texts(css(".minutes .total"))
    == ["Worth 0 of a possible 5", "The treaty keeps your earlier attempt, also worth 0."]
  tab.click("Read the treaty")
  expect tab.has_text(css(".blank"), "still blank")
}

test "a day's save keeps what another tab has just saved, even before that's been heard of" {
  tab = open_game()
  play(tab, [6], until: each(25, 28))
  tab.store(:local, "diary", `{"best_yawns":[[14],[4,20]]}`, is_heard: false)
  wait_beats(1)
  expect tab.stored(:local, "diary") == `{"best_yawns":[[6],[4,20]]}`
}

test "a day that couldn't be saved says so, and is saved along with the next" {
  tab = open_game()
  tab.set_storage_full(true)
  play(tab, [6])
  expect tab.texts(css(".minutes [role=alert]"))
    == ["This day couldn't be saved on this device. Take the treaty home before you leave."]
  tab.set_storage_full(false)
  tab.click("On to day 2")
  play(tab, [4])
  expect tab.stored(:local, "diary") == `{"best_yawns":[[6],[4]]}`
}

test "in a long conference, any day so far can be chosen, and none beyond the next" {
  set_time_limit(120s)
  tab = open_game(day: 27)
  tab.click("Days")
  tab.click("Next page")
  expect tab.texts(css("td:nth-child(1)")) == ["26", "27"]
  tab.click("Play day 26, Further Remarks")
  expect tab.is_visible("Agenda for day 26")
}

test "a day goes into the treaty even if the diary was erased while the page was open" {
  tab = open_game(after: [(1, [6, 21]), (2, [4, 20])])
  tab.store(:local, "diary", none, is_heard: each(true, false))
  play(tab, [4, 21])
  tab.click("Read the treaty")
  expect tab.texts(css(".parchment h4")) == ["Day 3: Is There a Seconder?"]
  tab.reload()
  expect tab.is_visible("Agenda for day 4")
}

test "unsaved days stay in this tab's treaty, and don't erase another tab's save" {
  tab = open_game()
  tab.set_storage_full(true)
  play(tab, [6, 21])
  tab.click("On to day 2")
  tab.set_storage_full(false)
  tab.store(:local, "diary", `{"best_yawns":[[6]]}`)
  play(tab, [4, 20])
  expect tab.stored(:local, "diary") == `{"best_yawns":[[6]]}`
  tab.click("Read the treaty")
  expect tab.texts(css(".parchment h4")) == ["Day 1: Opening Remarks", "Day 2: Late Arrivals"]
}
