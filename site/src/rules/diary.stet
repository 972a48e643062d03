// What's kept between visits. It's only the beats at which the clerk yawned: scores and the treaty
// are worked out by playing those again, so they can't disagree with the rules.
import json { Json }
import ./conference { DayNumber }
import ./sitting { Sitting }
import ./treaty

// `best_yawns` has the best attempt at each day that has been finished, starting with the first.
pub data Diary { best_yawns: List<List<Int>> = [] }
pub Diary is Json

pub fn Diary.next_day(self) -> DayNumber { @best_yawns.size + 1 }

pub fn Diary.sittings(self) -> List<Sitting> {
  // Each saved day is played to its end with its own yawns, and none is left out.
  claim result.size == @best_yawns.size
  claim every at in 0..result.size {
    result[at] == sitting.replay(conference.day(at + 1), @best_yawns[at])
  }

  claim every played in result { played.is_over() }

  List.filled_by(@best_yawns.size, at => sitting.replay(conference.day(at + 1), @best_yawns[at]))
}

fn worth_of(number: DayNumber, yawns: [Int]) -> Int {
  claim result == treaty.worth(sitting.replay(conference.day(number), yawns).articles())

  sitting.replay(conference.day(number), yawns).worth()
}

// Playing a day again never loses a day, or makes its part of the treaty worth less.
pub fn Diary.record(edit self, number: DayNumber, yawns: List<Int>) {
  // The earlier attempt is kept unless this one is worth more, and no other day changes.
  claim if number <= old @best_yawns.size {
    earlier = (old @best_yawns)[number - 1]
    @best_yawns[number - 1]
      == if worth_of(number, yawns) > worth_of(number, earlier) { yawns } else { earlier }
  }

  claim every at in 0..old @best_yawns.size {
    at == number - 1 or @best_yawns[at] == (old @best_yawns)[at]
  }

  // Finishing a day opens the next one and none beyond it. A first attempt is kept as it was
  // played, and no yawns are made up for any other day.
  claim @best_yawns.size == max(old @best_yawns.size, number)
  claim every at in old @best_yawns.size..@best_yawns.size {
    if at == number - 1 { @best_yawns[at] == yawns } else { @best_yawns[at].is_empty() }
  }

  if number > @best_yawns.size {
    // The browser may have lost the days before this one. They count as days without a yawn.
    @best_yawns.grow_by(number - @next_day(), [])
    @best_yawns.push(yawns)
  } else if worth_of(number, yawns) > worth_of(number, @best_yawns[number - 1]) {
    @best_yawns[number - 1] = yawns
  }
}
