// The days that have been finished, which the browser keeps.
import storage
import ./rules/conference { DayNumber }
import ./rules/diary { Diary }

live saved = storage.slot("diary", Diary {})

pub live next_day = @saved.value.next_day()
pub live best_sittings = @saved.value.sittings()

pub fn record(number: DayNumber, yawns: List<Int>) { @saved.change(it => it.record(number, yawns)) }
