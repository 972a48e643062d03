test "the diary keeps the best attempt at each day" {
  var diary = Diary {}
  diary.record(1, [6])
  diary.record(2, [])
  diary.record(1, [6, 21])
  diary.record(1, [14])
  expect diary.best_yawns == [[6, 21], []] and diary.next_day() == 3
  expect diary.sittings().map(it => it.worth()) == [5, 0]
}

test "a diary that was edited by hand still plays by the rules" (diary: Diary) {
  expect diary.sittings().all(it => it.is_over() and it.worth() <= it.day.best_worth())
}

test "of two attempts that are worth the same, the treaty has the earlier one's words" {
  var quiet = Diary { best_yawns: [[]] }, noisy = Diary { best_yawns: [[4, 16]] }
  quiet.record(1, [4, 16])
  noisy.record(1, [])
  expect quiet.sittings()[0].articles().is_empty()
  expect noisy.sittings()[0].articles().map(it => it.text())
    == ["The war shall be called off.", "All geese shall be made admirals."]
}

test "an attempt is judged on its own day" {
  // The second of these attempts would be a perfect one on the first day.
  var diary = Diary { best_yawns: [[6], [], [], [15]] }
  diary.record(4, [5, 15, 30])
  diary.record(4, [6, 21])
  expect diary.best_yawns == [[6], [], [], [5, 15, 30]]
}
