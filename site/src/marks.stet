// Each day's pencil marks. The browser keeps them apart from the diary, which they can't harm.
import json { Json }
import storage
import ./rules/conference { DayNumber }

data Marks { by_day: Map<Int, List<Int>> = Map() }
Marks is Json

live saved = storage.slot("marks", Marks {}, shows_notice: false)

// A day's marks in order, each once and within the day, whatever the browser has kept.
pub fn of_day(number: DayNumber, length: Int) -> List<Int> {
  beats = @saved.value.by_day.get(number) else return []
  List.filled_by(length, beat => beat).filter(beat => beats.has(beat))
}

pub fn add(number: DayNumber, beat: Int) {
  @saved.change(it => it.by_day.get_or_insert(number, []).push(beat))
}

pub fn rub_out(number: DayNumber, beat: Int) {
  @saved.change(it => it.by_day.get_or_insert(number, []).retain(mark => mark != beat))
}

pub fn rub_out_all(number: DayNumber) {
  @saved.change(it => { _ = it.by_day.swap_remove(number) })
}
