// The days that have been finished, which the browser keeps.
import storage
import ./rules/conference { DayNumber }
import ./rules/diary { Diary }

// The page reports each save that fails. The slot's own notice wouldn't come back once dismissed.
live saved = storage.slot("diary", Diary {}, shows_notice: false)

pub live is_unsaved = @saved.has_failed
pub live is_unreadable = @saved.is_unreadable
pub live next_day = @saved.value.next_day()
pub live best_sittings = @saved.value.sittings()

pub fn record(number: DayNumber, yawns: List<Int>) { @saved.change(it => it.record(number, yawns)) }
