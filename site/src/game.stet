// The state of the day that's being played, and the clock that moves it on.
import ./marks
import ./notices
import ./preferences
import ./progress
import ./rules/conference { DayNumber }
import ./rules/plan { Plan }
import ./rules/sitting { Sitting }
import ./sound

pub type Phase = briefing | running | paused | adjourned

const hush_length = 300ms

pub var number: DayNumber = progress.next_day
pub var today = Sitting(conference.day(@number))
pub var phase = Phase.briefing
pub var shows_hint = false

// How much of the current beat has gone by, from 0 up to 1. Only the drawings depend on it.
var fraction = 0.0

pub live time = F64(@today.room.beat) + @fraction

pub live called = @today.votes()

// How the day will end if the clerk doesn't yawn again.
pub live course = @today.played_out([])

pub live plan = Plan(@today, marks.of_day(@number, @today.day.length()))
pub live has_mark_to_come = @plan.next_mark() is not none
pub live can_pencil = @phase is :briefing | :paused

// The day that's played is the one that will be saved, and it's adjourned just when it's over.
tested claim @today.day == conference.day(@number)
tested claim (@phase == :adjourned) == @today.is_over()

// The clock never owes a beat, so it can't race to catch up.
tested claim 0.0 <= @fraction < 1.0

pub fn press_the_button() {
  match @phase {
    :briefing | :paused => {
      start_the_clock()
      sound.gavel()
    }
    :running => if @today.yawn() { sound.clerk_yawns() }
    :adjourned => start_over()
  }
}

// A click in the hush is taken for the second half of a double click.
pub fn click_the_button() {
  if @phase == :running and hush.running { return }
  press_the_button()
}

// The beat starts over, so that there's time to click in it after the hush.
fn start_the_clock() {
  @phase = :running
  @fraction = 0.0
  hush()
}

action hush() {
  restart if running

  await sleep(hush_length)
}

pub fn toggle_pause() {
  if @phase == :running { @phase = :paused } else if @phase == :paused { start_the_clock() }
}

pub fn pause() {
  if @phase == :running { @phase = :paused }
}

pub fn toggle_hint() { @shows_hint = not @shows_hint }

pub fn start_over() { open_day(@number) }

pub fn open_day(chosen: DayNumber) {
  if chosen != @number { @shows_hint = false }
  @number = chosen
  @today = Sitting(conference.day(chosen))
  @phase = :briefing
  @fraction = 0.0
}

// In the briefing there's no sitting to go back in.
pub fn go_back() {
  if @phase == :briefing { return }
  @today = @today.wound_back(@plan.last_cue())
  call_a_recess()
}

pub fn skip() {
  stop = @plan.next_stop() else return
  call_a_recess()
  while @today.room.beat < stop { advance() }
}

fn call_a_recess() {
  @phase = :paused
  @fraction = 0.0
}

task keep_time {
  run while @phase == :running and not hush.running

  var last_frame = await Window.next_frame()
  loop {
    now = await Window.next_frame()

    // A hidden tab gets no frames, so a long gap counts as a short one.
    @fraction += min(now - last_frame, 250.0) / preferences.pace.beat_ms
    last_frame = now
    if @fraction >= 1.0 { end_beat() }
  }
}

fn end_beat() {
  @fraction -= 1.0
  advance()
  make_noises()
}

// Both the clock and Skip go through here, so neither can pass the last vote without saving.
fn advance() {
  was_decided = @today.is_decided()
  @today.advance()
  if @today.is_decided() and not was_decided {
    progress.record(@number, @today.room.yawns)
    notices.warn_if_unsaved(@number)
  }

  if @today.is_over() {
    // Storage may have changed since the last vote, and the minutes say how it stands now.
    progress.record(@number, @today.room.yawns)
    notices.warn_if_unsaved.stop()
    @phase = :adjourned
    @fraction = 0.0
  }
}

fn make_noises() {
  beat = @today.room.beat
  for bout in @today.room.bouts {
    if bout.starts == beat { sound.delegate_yawns(bout.nation) }
  }

  if @called.last() is some(vote) and vote.item.beat == beat {
    sound.gavel()
    if vote.is_passed and not @today.is_moot(vote) {
      sound.fanfare(vote.item.motion.phrase.worth > 0)
    }
  }
}

// The conference waits for a clerk who has gone to another window.
task pause_when_away {
  run while @phase == :running

  await Window.wait_for(["blur"])
  pause()
}
