// The sketch of one more yawn, and the pencil, which marks a beat for the plan.
import ../game
import ../marks
import ../rules/plan { Refusal }

live now = game.today.room.beat

// Where the player has moved the sketch, if anywhere. It counts only while the clock is stopped.
var moved_to: Int? = none

// The sketch is never behind the present beat.
pub live beat = if game.phase == :running { @now } else { max(@now, @moved_to else @now) }

// How the plan would end with the sketch's yawn, or none if it has no room for one there.
pub live ending = game.plan.with_yawn_at(@beat)

// Why a mark couldn't be made. It's said until the sketch moves or the marks change.
pub var refused: Refusal? = none

// Keys, fingers and pens leave the sketch where it is, so each recess, each day and each move of
// the clock starts afresh.
task start_afresh {
  restart on game.phase, game.number, @now

  @moved_to = none
  @refused = none
}

pub fn move_to(target: Int) { place(min(target, game.today.day.length() - 1)) }

pub fn move_by(beats: Int) { move_to(@beat + beats) }

pub fn return_to_now() { place(none) }

fn place(target: Int?) {
  before = @beat
  @moved_to = target
  if @beat != before { @refused = none }
}

pub fn pencil_in() { pencil_at(@beat) }

// Any mark can be rubbed out, but none is made in a beat that has gone by.
pub fn pencil_at(target: Int) {
  if not game.can_pencil { return }
  if game.plan.marks.has(target) {
    @refused = none
    marks.rub_out(game.number, target)
  } else if target >= @now {
    @refused = game.plan.refusal(target)
    if @refused is none { marks.add(game.number, target) }
  }
}

pub fn rub_out_all() {
  @refused = none
  marks.rub_out_all(game.number)
}
