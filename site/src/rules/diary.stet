// What's kept between visits. It's only the beats at which the clerk yawned: scores and the treaty
// are worked out by playing those again, so they can't disagree with the rules.
import json { Json }
import ./conference { DayNumber }
import ./sitting { Sitting }

// `best_yawns` has the best attempt at each day that has been finished, starting with the first.
pub data Diary { best_yawns: List<List<Int>> = [] }
pub Diary is Json

pub fn Diary.next_day(self) -> DayNumber { @best_yawns.size + 1 }

pub fn Diary.sittings(self) -> List<Sitting> {
  List.filled_by(@best_yawns.size, at => sitting.replay(conference.day(at + 1), @best_yawns[at]))
}

fn worth_of(number: DayNumber, yawns: [Int]) -> Int {
  sitting.replay(conference.day(number), yawns).worth()
}

// Of two attempts that are worth the same, the later one is kept.
pub fn Diary.record(edit self, number: DayNumber, yawns: List<Int>) {
  // Playing a day again can't lose a day, or make its part of the treaty worth less.
  claim @best_yawns.size >= old @best_yawns.size
  claim every at in 0..old @best_yawns.size {
    worth_of(at + 1, @best_yawns[at]) >= worth_of(at + 1, (old @best_yawns)[at])
  }

  claim if number <= old @next_day() {
    @best_yawns.get(number - 1) is some(kept) and worth_of(number, kept) >= worth_of(number, yawns)
  }

  if number == @next_day() {
    @best_yawns.push(yawns)
  } else if @best_yawns.get(number - 1) is some(best)
      and worth_of(number, yawns) >= worth_of(number, best) {
    @best_yawns[number - 1] = yawns
  }
}

pub fn stars(worth: Int, best: Int) -> Int {
  if worth >= best { 3 } else if worth * 2 >= best { 2 } else if worth > 0 { 1 } else { 0 }
}
