import ./conference

// That day, played as far as the beat `now` with these yawns, which may include one in that beat.
fn sitting_at(number: Int, yawns: [Int], now: Int) -> Sitting {
  var today = Sitting(conference.day(number))
  for beat in 0..=now {
    if yawns.has(beat) { _ = today.yawn() }
    if beat < now { today.advance() }
  }

  today
}

fn standings(plan: Plan) -> List<Standing> { plan.marks.map(mark => plan.standing(mark)) }

test "a mark is crossed out if it directly follows a yawn, or if there's no yawn left for it" {
  early = Plan(sitting_at(8, [4, 20], 20), [4, 21, 45])
  expect standings(early) == [:used, :crossed_out, :to_come] and early.next_mark() == 45
  expect early.ending.room.yawns == [4, 20, 45] and early.ending.worth() == 10

  earlier = Plan(sitting_at(8, [4, 19], 19), [4, 21, 45])
  expect standings(earlier) == [:used, :to_come, :crossed_out] and earlier.ending.worth() == -2
}

test "a mark is to come until its beat is over, or the clerk yawns in it" {
  expect Plan(sitting_at(1, [], 6), [6]).next_mark() == 6
  expect standings(Plan(sitting_at(1, [6], 6), [6])) == [:used]
  missed = Plan(sitting_at(1, [], 7), [6])
  expect standings(missed) == [:missed] and missed.next_mark() is none
  expect missed.refusal(7) is none
}

test "want of a yawn is the first reason to refuse a mark" {
  (one, two) = (Plan(sitting_at(1, [], 0), [6]), Plan(sitting_at(1, [], 0), [6, 21]))
  expect [4, 5, 6, 7, 8].map(beat => one.refusal(beat))
    == [none, :too_close, :too_close, :too_close, none]
  expect two.refusal(14) == :no_yawns_left and two.refusal(22) == :no_yawns_left
}

// The plan is the released yawns, and then each mark from the present beat on that the clerk could
// use. This works it out on bare numbers, with no sitting played.
fn planned_beats(released: [Int], marks: [Int], now: Int, allowance: Int) -> List<Int> {
  var beats: List<Int> = released
  for mark in marks.sorted() {
    follows_one = beats.has(mark) or beats.has(mark - 1)
    if mark >= now and beats.size < allowance and not follows_one { beats.push(mark) }
  }

  beats
}

type SomeDay = Int where 1 <= it <= 12
type EarlyBeat = Int where 0 <= it < 29

test "a plan and its sketch match a plain model" (
  number: SomeDay,
  yawns: List<EarlyBeat>,
  pencilled: List<EarlyBeat>,
  now: EarlyBeat,
) {
  set_time_limit(120s)
  today = sitting_at(number, yawns.map(it => Int(it)), now)
  (day, marks) = (today.day, pencilled.map(it => Int(it)))
  plan = Plan(today, marks)
  beats = planned_beats(today.room.yawns, marks, now, day.allowance())
  expect plan.ending == sitting.replay(day, beats)
  expect plan.next_mark() == beats.get(today.room.yawns.size)

  for beat in -1..=day.length() {
    has_room = now <= beat < day.length()
      and beats.size < day.allowance()
      and beats.all(it => (it - beat).abs() > 1)
    expect plan.with_yawn_at(beat)?.room.yawns
      == if has_room { some((beats + [beat]).sorted()) } else { none }
  }
}

test "Back goes to the latest cue, whether that's a yawn's or any kind of mark's" {
  marks: List<Int> = [4, 21, 45]
  expect Plan(sitting_at(8, [4, 22], 22), marks).last_cue() == 20
  expect Plan(sitting_at(8, [4, 20], 20), marks).last_cue() == 19
  expect Plan(sitting_at(8, [4, 19], 19), marks).last_cue() == 17
  expect Plan(sitting_at(8, [4, 19], 44), marks).last_cue() == 43
  expect Plan(sitting_at(8, [], 19), marks).last_cue() == 2
  expect Plan(sitting_at(8, [], 2), marks).last_cue() == 0
  expect Plan(sitting_at(1, [1], 12), []).last_cue() == 0
}

test "Skip stops short of the next mark that can be used, or else goes to the adjournment" {
  marks: List<Int> = [4, 21, 45]
  expect [0, 1, 2, 3, 4, 5].map(now => Plan(sitting_at(8, [], now), marks).next_stop())
    == [2, 2, none, none, none, 19]
  expect Plan(sitting_at(8, [4, 20], 20), marks).next_stop() == 43
  expect Plan(sitting_at(8, [4, 19, 21], 21), marks).next_stop() == 57
  expect Plan(sitting_at(8, [], 57), marks).next_stop() is none
}

test "a sitting that's wound back is the very one that stood at that beat" (
  number: SomeDay,
  tried: List<EarlyBeat>,
) {
  set_time_limit(120s)
  yawns = tried.map(it => Int(it))
  over = sitting.replay(conference.day(number), yawns)
  for beat in 0..=over.room.beat {
    expect over.wound_back(beat) == sitting_at(number, yawns.filter(it => it < beat), beat)
  }
}
