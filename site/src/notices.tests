import test_tabs { BrowserTab, wait }
import ./playing { open_game, play }

with test_tabs

const afresh = "Your earlier treaty couldn't be read, so the conference starts afresh."
const cut_short = `{"best_yawns":[[6,21],[4,2`

fn open_with_diary(text: Str?) -> BrowserTab {
  tab = open_game()
  tab.store(:local, "diary", text)
  tab.reload()
  tab
}

test "a diary that can't be read is reported until a day is saved, and is then set aside" {
  tab = open_with_diary(cut_short)
  expect tab.is_visible("Agenda for day 1") and tab.is_visible(afresh)
  play(tab, [6, 21], 25)
  expect tab.is_visible(afresh) and tab.stored(:local, "diary") == cut_short
  wait(750ms)
  expect not tab.is_visible(afresh) and tab.stored(:local, "diary.unread") == cut_short
  tab.reload()
  expect tab.is_visible("Agenda for day 2") and not tab.is_visible(afresh)
}

test "the page says so just when it has a diary that it can't read" {
  (text, is_readable) = each(
    ("", false),
    ("null", false),
    ("[[6,21]]", false),
    (`{"best_yawns":[6,21]}`, false),
    (`{"best_yawns":[[6.5]]}`, false),
    (`{"best_yawns":[]}`, true),
    (`{"best_yawns":[[6,21]]}`, true),
  )
  tab = open_with_diary(text)
  wait(1m)
  expect tab.is_visible(afresh) == not is_readable
  expect not open_with_diary(none).is_visible(afresh)
}

test "the notice outlasts a restart and a save that fails, and stays away once it's dismissed" {
  tab = open_with_diary(cut_short)
  tab.set_storage_full(true)
  play(tab, [6], 29)
  tab.click("Try again")
  expect tab.is_visible(afresh)
  tab.click(each("Dismiss", "Very well"))
  tab.press("space")
  expect tab.is_visible("Yawn")
  tab.press("r")
  expect not tab.is_visible(afresh) and tab.stored(:local, "diary") == cut_short
}
