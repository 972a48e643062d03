import test_tabs { BrowserTab, wait }
import ./playing { open_game, play }

with test_tabs

const afresh = "Your earlier treaty couldn't be read, so the conference starts afresh."
const cut_short = `{"best_yawns":[[6,21],[4,2`

fn open_with_diary(text: Str?) -> BrowserTab {
  tab = open_game()
  tab.store(:local, "diary", text)
  tab.reload()
  tab
}

test "a diary that can't be read is reported until a day is saved, and is then set aside" {
  tab = open_with_diary(cut_short)
  expect tab.is_visible("Agenda for day 1") and tab.is_visible(afresh)
  play(tab, [6, 21], 25)
  expect tab.is_visible(afresh) and tab.stored(:local, "diary") == cut_short
  wait(750ms)
  expect not tab.is_visible(afresh) and tab.stored(:local, "diary.unread") == cut_short
  tab.reload()
  expect tab.is_visible("Agenda for day 2") and not tab.is_visible(afresh)
}
