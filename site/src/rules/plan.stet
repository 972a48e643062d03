// What the clerk means to do: the yawns that are released, and then each pencil mark to come.
import ./sitting { Sitting, adjournment }

// Back and Skip stop this many beats before a yawn or a mark, so that there's time to get ready.
const run_up = 2

pub type Standing = to_come | crossed_out | used | missed

pub type Refusal = no_yawns_left | too_close

// The day is played to its end with the released yawns, and then with each mark from the present
// beat on that the clerk has a yawn ready for.
spec fn is_plan_of(ending: Sitting, today: Sitting, marks: [Int]) -> Bool {
  ending.day == today.day
    and ending.room.beat == max(0, adjournment(today.day))
    and every beat: Int {
      ending.room.yawns.has(beat)
        == (today.room.yawns.has(beat)
          or (beat >= today.room.beat
            and marks.has(beat)
            and sitting.has_a_yawn_ready(ending, beat)))
    }
}

// `ending` is how the day will end if the clerk follows the plan, so its yawns are the plan's.
pub type Plan { today: Sitting, pub readonly marks: List<Int>, pub readonly ending: Sitting }
  claim is_plan_of(@ending, @today, @marks)

pub fn Plan.new(today: Sitting, marks: List<Int>) -> Plan {
  claim result.today == today and result.marks == marks

  Plan { today, marks, ending: today.played_out(marks) }
}

pub fn Plan.standing(self, mark: Int) -> Standing {
  // A mark is crossed out just when it's ahead, and the clerk would have no yawn ready for it.
  spec is_ahead = mark >= @today.room.beat and not @today.room.yawns.has(mark)
  spec is_ready = @ending.room.yawns.count(it => it < mark) < @today.day.solution.size
    and not @ending.room.yawns.has(mark - 1)
  claim if @marks.has(mark) and mark < adjournment(@today.day) {
    (result == :to_come) == (is_ahead and is_ready)
      and (result == :crossed_out) == (is_ahead and not is_ready)
  }

  if @today.room.yawns.has(mark) { return :used }
  if mark < @today.room.beat { return :missed }
  if @ending.room.yawns.has(mark) { :to_come } else { :crossed_out }
}

pub fn Plan.next_mark(self) -> Int? { @marks.filter(mark => @standing(mark) == :to_come).min() }

// Why a new mark can't go in that beat, or none if it can.
pub fn Plan.refusal(self, beat: Int) -> Refusal? {
  if @ending.yawns_left() == 0 { return :no_yawns_left }
  if @ending.room.yawns.any(yawn => (yawn - beat).abs() < sitting.breath) { return :too_close }
  none
}

// How the day would end with one more yawn, or none if the plan has no room for it in that beat.
pub fn Plan.with_yawn_at(self, beat: Int) -> Sitting? {
  claim (result is not none)
    == (@today.room.beat <= beat < adjournment(@today.day)
      and @ending.room.yawns.size < @today.day.solution.size
      and every yawn in @ending.room.yawns { yawn < beat - 1 or yawn > beat + 1 })

  // A mark that there's room for can be used, and never pushes another out of the plan.
  claim if result is some(sketch) {
    every other: Int {
      sketch.room.yawns.has(other) == (other == beat or @ending.room.yawns.has(other))
    }
  }

  if beat < @today.room.beat or beat >= @today.day.length() { return none }
  if @refusal(beat) is not none { return none }
  sketch = @today.played_out(@marks + [beat])
  proof adds_just_one_yawn(self, beat, sketch, adjournment(@today.day))
  sketch
}

// By induction on the beats, since whether a mark can be used depends only on the yawns before it.
proof fn adds_just_one_yawn(plan: Plan, added: Int, sketch: Sitting, until: Int) {
  spec planned = plan.ending.room.yawns

  require is_plan_of(sketch, plan.today, plan.marks + [added])
  require plan.today.room.beat <= added < adjournment(plan.today.day)
  require planned.size < plan.today.day.solution.size
  require every yawn in planned { yawn < added - 1 or yawn > added + 1 }

  claim every beat: Int {
    if beat < until {
      sketch.room.yawns.has(beat) == (beat == added or planned.has(beat))
    }
  }

  claim sketch.room.yawns.count(it => it < until)
    == planned.count(it => it < until) + if added < until { 1 } else { 0 }

  if until > 0 {
    adds_just_one_yawn(plan, added, sketch, until - 1)
    count_one_more_beat(planned, until - 1)
    count_one_more_beat(sketch.room.yawns, until - 1)
  }
}

proof fn count_one_more_beat(yawns: [Int], beat: Int) {
  require every later in 0..yawns.size {
    every earlier in 0..later { yawns[earlier] < yawns[later] }
  }

  claim yawns.count(it => it < beat + 1)
    == yawns.count(it => it < beat) + if yawns.has(beat) { 1 } else { 0 }

  if yawns.size > 0 { count_one_more_beat(yawns[..yawns.size - 1], beat) }
}

// The beat that Back goes to.
pub fn Plan.last_cue(self) -> Int {
  spec now = @today.room.beat
  claim if now == 0 { result == 0 } else { 0 <= result < now }
  claim result == 0 or @today.room.yawns.has(result + 2) or @marks.has(result + 2)
  claim every beat in @today.room.yawns { not (result < beat - 2 < now) }
  claim every beat in @marks { not (result < beat - 2 < now) }

  cues = (@today.room.yawns + @marks).map(beat => beat - run_up)
  cues.filter(cue => 0 <= cue < @today.room.beat).max() else 0
}

// The beat that Skip goes to, or none if there's nothing to skip.
pub fn Plan.next_stop(self) -> Int? {
  spec to_come = @ending.room.yawns.filter(beat => not @today.room.yawns.has(beat))
  claim (result is none)
    == (@today.room.beat >= adjournment(@today.day)
      or to_come.any(beat => beat - 2 <= @today.room.beat))
  claim if result is some(stop) {
    @today.room.beat < stop <= adjournment(@today.day)
      and if to_come.is_empty() { stop == adjournment(@today.day) } else { to_come.has(stop + 2) }
  }

  // Skipping never makes the clerk miss a yawn of the plan.
  claim if result is some(stop) {
    every beat in to_come { stop < beat - 1 }
  }

  stop = if @next_mark() is some(mark) { mark - run_up } else { @today.day.length() }
  if stop > @today.room.beat { stop } else { none }
}

// For as long as the clerk has yawned in just the plan's beats, each vote is the one it promised.
pub proof fn a_plan_comes_true(plan: Plan, played: Sitting) {
  require played.day == plan.today.day
  require every beat in 0..played.room.beat {
    played.room.yawns.has(beat) == plan.ending.room.yawns.has(beat)
  }

  claim played.votes() == plan.ending.votes().filter(vote => vote.item.beat <= played.room.beat)
  claim if played.is_over() { played.worth() == plan.ending.worth() }

  sitting.only_the_yawns_matter(played, plan.ending)
}
