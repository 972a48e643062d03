// What the clerk means to do: the yawns that are released, and then each pencil mark to come.
import ./sitting { Sitting }

// Back and Skip stop this many beats before a yawn or a mark, so that there's time to get ready.
const run_up = 2

pub type Standing = to_come | crossed_out | used | missed

pub type Refusal = no_yawns_left | too_close

// `ending` is how the day will end if the clerk follows the plan, so its yawns are the plan's.
pub type Plan { today: Sitting, pub readonly marks: List<Int>, pub readonly ending: Sitting }
  claim @ending == @today.played_out(@marks)

pub fn Plan.new(today: Sitting, marks: List<Int>) -> Plan {
  claim result.today == today and result.marks == marks

  Plan { today, marks, ending: today.played_out(marks) }
}

pub fn Plan.standing(self, mark: Int) -> Standing {
  if @today.room.yawns.has(mark) { return :used }
  if mark < @today.room.beat { return :missed }
  if @ending.room.yawns.has(mark) { :to_come } else { :crossed_out }
}

pub fn Plan.next_mark(self) -> Int? { @marks.filter(mark => @standing(mark) == :to_come).min() }

// Why a new mark can't go in that beat, or none if it can.
pub fn Plan.refusal(self, beat: Int) -> Refusal? {
  if @ending.yawns_left() == 0 { return :no_yawns_left }
  if @ending.room.yawns.any(yawn => beat - 1 <= yawn <= beat + 1) { return :too_close }
  none
}

// How the day would end with one more yawn, or none if the plan has no room for it in that beat.
pub fn Plan.with_yawn_at(self, beat: Int) -> Sitting? {
  if beat < @today.room.beat or beat >= @today.day.length() { return none }
  if @refusal(beat) is not none { return none }
  @today.played_out(@marks + [beat])
}

// The beat that Back goes to.
pub fn Plan.last_cue(self) -> Int {
  cues = (@today.room.yawns + @marks).map(beat => beat - run_up)
  cues.filter(cue => 0 <= cue < @today.room.beat).max() else 0
}

// The beat that Skip goes to, or none if there's nothing to skip.
pub fn Plan.next_stop(self) -> Int? {
  stop = if @next_mark() is some(mark) { mark - run_up } else { @today.day.length() }
  if stop > @today.room.beat { stop } else { none }
}
