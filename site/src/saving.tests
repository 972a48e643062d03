// What the browser keeps, and what the page does when storage is shared, full, erased or damaged.
// Without a page, rules/diary.tests checks which attempt is kept, and rules/old_saves.tests that a
// save's treaty never changes. The random runs in winding.tests read the diary after every move.
import test_tabs { BrowserTab, css, wait }
import ./playing {
  afresh, change_pace, choose_day, cut_short, is_in_recess, marks_shown, open_game, pencil, play,
  read_treaty, unsaved_choice, wait_beats, yawn_in,
}

with test_tabs

// The first day's last vote is in this beat, and it adjourns three beats later.
const last_vote = 26

// ---- When a day is saved

test "a day that's left before its last vote is dropped" {
  tab = open_game()
  play(tab, [6, 21], until: last_vote - 1)
  if each(true, false) { tab.press("r") } else { tab.reload() }
  wait_beats(2)
  expect tab.is_visible("Opening Remarks") and tab.stored(:local, "diary") is none
  expect read_treaty(tab).is_empty()
  play(tab, [5, 22])
  expect tab.stored(:local, "diary") == `{"best_yawns":[[5,22]]}`
}

test "a reload just after the last vote keeps the day, and opens the next" {
  tab = open_game()
  play(tab, [6, 21], until: last_vote)
  tab.reload()
  expect tab.is_visible("Agenda for day 2")
  expect read_treaty(tab) == ["The war shall be called off.", "All prisoners shall be sent home."]
}

test "a restart after the last vote keeps the day, and goes back to its briefing" {
  tab = open_game()
  play(tab, [6, 21], until: last_vote + 1)
  tab.press("r")
  expect tab.is_visible("Agenda for day 1") and tab.is_visible("Begin the sitting")
  expect read_treaty(tab) == ["The war shall be called off.", "All prisoners shall be sent home."]
}

type Exit = restart | reload | another_day

test "however a day is left after its last vote, it's in the treaty, and saved or said not to be" {
  set_time_limit(120s)

  // The second day's last vote is in beat 36, and it adjourns in beat 39.
  (exit, beat, is_full) = (each(Exit.all), each(36, 38), each(false, true))
  won: List<Text> = ["Grain shall be shared in a famine.", "Lighthouses shall be kept lit."]
  tab = open_game(day: 2)
  tab.set_storage_full(is_full)
  play(tab, [4], until: beat)
  expect tab.screen().contains("couldn't be saved") == is_full
  match exit {
    :restart => tab.press("r")
    :reload => tab.reload()
    :another_day => choose_day(tab, 1)
  }

  wait(1m)
  expect tab.stored(:local, "diary")
    == if is_full { `{"best_yawns":[[]]}` } else { `{"best_yawns":[[],[4]]}` }

  // Only a reload loses an unsaved day, and the player has been warned of that.
  if is_full and exit == :reload { return }
  expect tab.screen().contains("couldn't be saved") == is_full
  expect read_treaty(tab) == won
  tab.click("Days")
  expect tab.texts(css("td:nth-child(3)")) == ["0 of 5", "+5 of 7", "Not yet sat"]
}

test "a last vote that's skipped to or past is in the treaty, and saved or said not to be" {
  // Skip stops two beats before a mark.
  (has_mark, is_full) = (each(true, false), each(true, false))
  tab = open_game()
  if has_mark { pencil(tab, [last_vote + 2]) }
  tab.set_storage_full(is_full)
  play(tab, [6], until: 7)
  tab.click("Skip")
  expect tab.is_visible("Day 1 is adjourned") == not has_mark
  expect tab.screen().contains("couldn't be saved") == is_full
  tab.press("b")
  expect is_in_recess(tab, 4)
  expect read_treaty(tab) == ["The war shall be called off."]
  expect tab.stored(:local, "diary") == if is_full { none } else { some(`{"best_yawns":[[6]]}`) }
}

// ---- Which attempt is kept

test "a finished day is remembered, and a worse attempt doesn't replace it" {
  tab = open_game()
  play(tab, [6])
  tab.reload()
  expect tab.is_visible("Late Arrivals")
  choose_day(tab, 1)
  play(tab, [])
  expect tab.is_visible("The treaty keeps your better attempt, worth +3.")
  tab.press("escape")
  tab.click("Days")
  expect tab.texts(css("td:nth-child(3)")) == ["+3 of 5", "Not yet sat"]
  expect tab.count(css(".earned")) == 2
}

fn replay_second_day(tab: BrowserTab, yawns: [Int]) {
  tab.reload()
  choose_day(tab, 2)
  play(tab, yawns)
}

test "an equal attempt leaves the treaty as it was, and the minutes say so if it differs" {
  set_time_limit(120s)
  first: List<Text> = ["Grain shall be shared in a famine.", "Lighthouses shall be kept lit."]
  tab = open_game(day: 2)
  play(tab, [4])
  expect tab.texts(css(".minutes .total")) == ["Worth +5 of a possible 7"]

  replay_second_day(tab, [4, 26])
  expect tab.count(css(".minutes li")) == 4
  expect tab.texts(css(".minutes .total"))
    == ["Worth +5 of a possible 7", "The treaty keeps your earlier attempt, also worth +5."]
  tab.press("escape")
  expect read_treaty(tab) == first
  tab.reload()
  expect read_treaty(tab) == first

  // A yawn after the last vote changes the attempt, but not its articles.
  same_articles: List<List<Int>> = [[4], [4, 37]]
  for yawns in same_articles {
    replay_second_day(tab, yawns)
    expect tab.texts(css(".minutes .total")) == ["Worth +5 of a possible 7"]
  }

  replay_second_day(tab, [4, 20])
  expect tab.texts(css(".minutes .total")) == ["Worth +7 of a possible 7"]
  tab.press("escape")
  expect read_treaty(tab) == first + ["Letters shall be delivered unopened."]
}

test "a tie at nothing is kept out of the treaty too" {
  // Passing both the war's clause and the geese's is worth as much as passing nothing.
  tab = open_game(day: 2)
  choose_day(tab, 1)
  play(tab, [4, 16])
  expect tab.texts(css(".minutes .total"))
    == ["Worth 0 of a possible 5", "The treaty keeps your earlier attempt, also worth 0."]
  tab.click("Read the treaty")
  expect tab.has_text(css(".blank"), "still blank")
}

test "going back from the minutes leaves the finished attempt in the treaty" {
  won: List<Text> = [
    "Grain shall be shared in a famine.",
    "Lighthouses shall be kept lit.",
    "Letters shall be delivered unopened.",
  ]
  tab = open_game(day: 2)
  play(tab, [4, 20])
  expect tab.is_visible("Worth +7 of a possible 7")
  if each(true, false) { tab.click(css(".minutes button", text: "Back")) } else { tab.press("b") }
  expect is_in_recess(tab, 18) and tab.is_visible("1 yawn left")
  expect tab.count(css(".outcome")) == 2 and tab.texts(css(".agenda .score")) == ["+5 of 7"]
  expect read_treaty(tab) == won
  yawn_in(tab, 26)
  tab.click("Skip")
  expect tab.texts(css(".minutes .total"))
    == ["Worth +5 of a possible 7", "The treaty keeps your better attempt, worth +7."]
}

test "reaching the last vote again with a better attempt puts that one in the treaty" {
  tab = open_game()
  play(tab, [6, 14], until: 15)
  tab.press("s")
  expect tab.stored(:local, "diary") == `{"best_yawns":[[6,14]]}`
  tab.press("b")
  yawn_in(tab, 21)
  wait_beats(5)
  expect tab.stored(:local, "diary") == `{"best_yawns":[[6,21]]}`
}

// ---- Two tabs

test "two tabs that play at once keep the better result" {
  (first, second) = (open_game(), open_game())
  play(first, [6, 21], until: 23)
  play(second, [6])
  second.reload()
  second.click("Days")
  expect second.texts(css("td:nth-child(3)")) == ["+5 of 5", "Not yet sat"]
}

test "a day's save keeps what another tab has just saved, even before that's been heard of" {
  tab = open_game()
  play(tab, [6], until: last_vote + each(-1, 2))
  tab.store(:local, "diary", `{"best_yawns":[[14],[4,20]]}`, is_heard: false)
  wait_beats(1)
  expect tab.stored(:local, "diary") == `{"best_yawns":[[6],[4,20]]}`
}

test "unsaved days stay in this tab's treaty, and don't erase another tab's save" {
  tab = open_game()
  tab.set_storage_full(true)
  play(tab, [6, 21])
  tab.click("On to day 2")
  tab.set_storage_full(false)
  tab.store(:local, "diary", `{"best_yawns":[[6]]}`)
  play(tab, [4, 20])
  expect tab.stored(:local, "diary") == `{"best_yawns":[[6]]}`
  tab.click("Read the treaty")
  expect tab.texts(css(".parchment h4")) == ["Day 1: Opening Remarks", "Day 2: Late Arrivals"]

  // Only a reload lets this tab save again.
  tab.click("Close")
  tab.click("On to day 3")
  tab.press("s")
  expect tab.has_text(css(".minutes"), "couldn't be saved")
  tab.reload()
  tab.press("s")
  expect tab.stored(:local, "diary") == `{"best_yawns":[[6],[]]}`
}

// ---- Storage that's full

test "a day that couldn't be saved says so, and is saved along with the next" {
  tab = open_game()
  tab.set_storage_full(true)
  play(tab, [6])
  expect tab.texts(css(".minutes [role=alert]"))
    == ["This day couldn't be saved on this device. Take the treaty home before you leave."]
  tab.set_storage_full(false)
  tab.click("On to day 2")
  play(tab, [4])
  expect tab.stored(:local, "diary") == `{"best_yawns":[[6],[4]]}`
}

type Trouble = no_trouble | full_storage | another_tabs_save

test "whatever has gone wrong before, a day is either saved or said not to be" {
  set_time_limit(120s)
  tab = open_game()
  for (number, first, second) in [(1, 6, 21), (2, 4, 20)] {
    trouble = each(Trouble.all)
    tab.set_storage_full(trouble == :full_storage)
    if trouble == :another_tabs_save { tab.store(:local, "diary", `{"best_yawns":[[14]]}`) }
    play(tab, [first, second])
    is_saved = (tab.stored(:local, "diary") else "").contains("[{first},{second}]")
    expect tab.has_text(css("dialog"), "couldn't be saved") == not is_saved
    tab.click("On to day {number + 1}")
  }
}

test "a warning comes with each unsaved last vote, until it's dismissed or the minutes give it" {
  tab = open_game()
  tab.set_storage_full(true)
  play(tab, [6, 21], until: last_vote)
  tab.click("Dismiss")
  tab.press("r")
  expect tab.count(css(".toast")) == 0
  play(tab, [6, 21], until: last_vote)
  expect tab.has_text(css(".toast"), "Day 1 couldn't be saved on this device.")
  wait_beats(3)
  expect tab.count(css(".toast")) == 0 and tab.has_text(css(".minutes"), "couldn't be saved")
}

test "the warning leads to the treaty, and goes once a later save has worked" {
  tab = open_game()
  tab.set_storage_full(true)
  play(tab, [6], until: last_vote)
  tab.click("Open the treaty")
  expect tab.texts(css(".parchment ol li")) == ["The war shall be called off."]
  tab.click("Close")
  for is_full in [true, false] {
    tab.press("r")
    tab.set_storage_full(is_full)
    play(tab, [], until: last_vote)
    expect tab.is_visible("Open the treaty") == is_full
  }

  expect tab.stored(:local, "diary") == `{"best_yawns":[[6]]}`
}

test "the minutes say whether the day is saved, if storage fills or clears after the last vote" {
  (was_full, is_full) = each((true, false), (false, true))
  tab = open_game()
  tab.set_storage_full(was_full)
  play(tab, [6], until: last_vote + 1)
  tab.set_storage_full(is_full)
  wait_beats(2)
  expect tab.stored(:local, "diary") == `{"best_yawns":[[6]]}`
  expect tab.is_visible("Day 1 is adjourned") and not tab.screen().contains("couldn't be saved")
}

// ---- A diary that's old, erased or damaged

// The page runs as JavaScript, where the generator has to make the days that old_saves.tests pins.
test "an old save of generated days still gives its treaty" {
  tab = open_game(after: [(9, [4, 20, 39]), (10, [2, 14, 30])])
  tab.click("Treaty")
  expect tab.texts(css(".parchment h4")) == ["Day 9: Any Other Business", "Day 10: Matters Arising"]
  expect tab.texts(css(".parchment ol li")) == [
    "Seeds shall be stored for hard times, in every nation.",
    "Glaciers shall be preserved.",
    "Drinking water shall be kept clean.",
    "Seeds shall be stored for hard times.",
    "Volcanoes shall be corked.",
    "Bees shall be individually licensed.",
  ]
}

test "a day goes into the treaty even if the diary was erased while the page was open" {
  tab = open_game(after: [(1, [6, 21]), (2, [4, 20])])
  tab.store(:local, "diary", none, is_heard: each(true, false))
  play(tab, [4, 21])
  tab.click("Read the treaty")
  expect tab.texts(css(".parchment h4")) == ["Day 3: Is There a Seconder?"]
  tab.reload()
  expect tab.is_visible("Agenda for day 4")
}

test "a diary that can't be read is reported until a day is saved, and is then set aside" {
  tab = open_game(stored: [("diary", cut_short)])
  expect tab.is_visible("Agenda for day 1") and tab.is_visible(afresh)
  play(tab, [6, 21], until: last_vote - 1)
  expect tab.is_visible(afresh) and tab.stored(:local, "diary") == cut_short
  wait(750ms)
  expect not tab.is_visible(afresh) and tab.stored(:local, "diary.unread") == cut_short
  tab.reload()
  expect tab.is_visible("Agenda for day 2") and not tab.is_visible(afresh)
}

test "the page says so just when it has a diary that it can't read" {
  (text, is_readable) = each(
    ("", false),
    ("null", false),
    (`{"best_yawns":oops}`, false),
    ("[[6,21]]", false),
    (`{"best_yawns":[6,21]}`, false),
    (`{"best_yawns":[[6.5]]}`, false),
    (`{"best_yawns":[]}`, true),
    (`{"best_yawns":[[6,21]]}`, true),
  )
  tab = open_game(stored: [("diary", text)])
  wait(1m)
  expect tab.is_visible(afresh) == not is_readable
  if not is_readable { expect tab.is_visible("Opening Remarks") }
  tab.store(:local, "diary", none)
  expect not open_game().is_visible(afresh)
}

test "the notice outlasts a restart and a save that fails, and stays away once it's dismissed" {
  tab = open_game(stored: [("diary", cut_short)])
  tab.set_storage_full(true)
  play(tab, [6])
  tab.click("Try again")
  expect tab.is_visible(afresh)
  tab.click(each("Dismiss", "Very well"))
  tab.press("space")
  expect tab.is_visible("Yawn")
  tab.press("r")
  expect not tab.is_visible(afresh) and tab.stored(:local, "diary") == cut_short
}

// ---- The sound and the pace

test "a brisk pace brings the first vote sooner, and is remembered" {
  tab = open_game()
  tab.click("Pace: Steady")
  tab.reload()
  expect tab.is_visible("Pace: Brisk")
  tab.press("space")
  wait(3s)
  expect tab.count(css(".outcome")) == 0
  wait(1s)
  expect tab.count(css(".outcome")) == 1
}

test "the sound stays off until it's turned on again" {
  tab = open_game(is_muted: false)
  tab.click("Turn the sound off")
  tab.reload()
  expect tab.is_visible("Turn the sound on")
  tab.press("m")
  expect tab.is_visible("Turn the sound off")
}

test "a sound that's turned off in another tab is turned off in this one" {
  (first, second) = (open_game(is_muted: false), open_game(is_muted: false))
  expect first.is_visible("Turn the sound off")
  second.click("Turn the sound off")
  expect first.is_visible("Turn the sound on")
}

test "each change that can't be saved brings back the one notice, and a save takes it away" {
  tab = open_game()
  tab.set_storage_full(true)
  change_pace(tab, 3)
  expect tab.count(css(".toast"), showing: unsaved_choice) == 1
  tab.click(each("Dismiss", "Very well"))
  expect not tab.is_visible(unsaved_choice)
  tab.click("Pace: Steady")
  expect tab.is_visible(unsaved_choice) and tab.is_visible("Pace: Brisk")
  tab.set_storage_full(false)
  tab.click("Pace: Brisk")
  expect not tab.is_visible(unsaved_choice)
}

test "choices that can't be read are forgotten without a notice, and new ones are saved" {
  tab = open_game(day: 2, stored: [("preferences", "oops")])
  expect tab.is_visible("Agenda for day 2") and tab.count(css(".toast, [role=alert]")) == 0
  expect tab.is_visible("Pace: Steady") and tab.is_visible("Turn the sound off")
  change_pace(tab, 2)
  tab.reload()
  expect tab.is_visible("Pace: Stately")
}

// ---- Pencil marks

test "each day's marks outlast a restart, another day and a reload, and leave the treaty alone" {
  set_time_limit(120s)
  tab = open_game(after: [(1, [6, 21])])
  treaty = read_treaty(tab)
  pencil(tab, [4, 20])
  play(tab, [4], until: 5)
  tab.press("r")
  choose_day(tab, 1)
  pencil(tab, [6])
  tab.reload()
  expect marks_shown(tab) == "4 20" and read_treaty(tab) == treaty and treaty.size == 2
  choose_day(tab, 1)
  expect marks_shown(tab) == "6"
  if each(true, false) { pencil(tab, [6]) } else { tab.click("Rub out all") }
  expect marks_shown(tab) == ""
  choose_day(tab, 2)
  expect marks_shown(tab) == "4 20"

  tab.store(:local, "marks", each("oops", `{"by_day":[[2,[4,2`, `{"by_day":[[2,[4.5]]]}`))
  tab.reload()
  expect marks_shown(tab) == "" and tab.count(css(".toast, [role=alert]")) == 0
  expect read_treaty(tab) == treaty
  pencil(tab, [9])
  tab.reload()
  expect marks_shown(tab) == "9"
}

test "marks that can't be saved last until a reload, without a notice" {
  tab = open_game(after: [(1, [6, 21])])
  tab.set_storage_full(true)
  pencil(tab, [4, 20])
  expect marks_shown(tab) == "4 20" and tab.count(css(".toast, [role=alert]")) == 0
  expect not tab.screen().contains("saved")
  tab.reload()
  expect marks_shown(tab) == "" and read_treaty(tab).size == 2
}

test "stored marks that are out of order, repeated or outside the day are tidied" {
  tab = open_game()
  tab.store(:local, "marks", `{"by_day":[[1,[21,-1,6,29,6,7,28]],[0,[3]]]}`)
  expect marks_shown(tab) == "6 7 21 28" and marks_shown(tab, kind: ".crossed_out") == "7 28"
  pencil(tab, [6])
  expect marks_shown(tab, kind: ".to_come") == "7 21"
}

test "two tabs keep each other's marks, even before they've been heard of" {
  (first, second) = (open_game(day: 2), open_game(day: 2))
  choose_day(second, 1)
  pencil(first, [4])
  pencil(second, [6])
  expect first.stored(:local, "marks") == `{"by_day":[[2,[4]],[1,[6]]]}`
  first.store(:local, "marks", `{"by_day":[[2,[4]],[1,[6,21]]]}`, is_heard: false)
  pencil(first, [20])
  expect marks_shown(first) == "4 20" and marks_shown(second) == "6 21"
}
