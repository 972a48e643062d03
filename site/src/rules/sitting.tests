import ./treaty { clause }

const ships = clause("Ships shall be", "rescued", 2)

// After a yawn at beat 0, Kipland has one arm up in beats 2 to 4, and the Pajamas two in 4 and 5.
fn day_with(take agenda: List<Item>) -> Day {
  delegates: List<Delegate> = [
    Delegate { nation: :kipland, watches: [:clerk] },
    Delegate { nation: :pajamas, watches: [:delegate(:kipland)] },
  ]
  Day { title: "", briefing: "", delegates, agenda, solution: [0, 9] }
}

test "a vote counts the arms that are up in its own beat, and not the clerk's" {
  day = day_with(List.filled_by(7, beat => Item { beat, motion: ships, needs: 2 }))
  counted = replay(day, [0]).votes()
  expect counted.map(it => it.arms) == [0, 0, 1, 1, 3, 2, 0]
  expect counted.filter(it => it.is_passed).map(it => it.item.beat) == [4, 5]
  expect counted[4].in_favor == [:kipland, :pajamas]
}

test "enough arms don't pass a motion without its seconder" {
  day = day_with([Item { beat: 5, motion: ships, needs: 2, seconders: [:kipland] }])
  early = replay(day, [0]).votes()[0]
  expect early.arms == 2 and not early.is_passed and early.missing_seconders() == [:kipland]
  expect replay(day, [1]).votes()[0].is_passed
}

test "a clause joins the treaty in the beat of its vote" {
  var sitting = Sitting(day_with([Item { beat: 2, motion: ships, needs: 1 }]))
  expect sitting.yawn()
  sitting.advance()
  expect sitting.votes().is_empty() and sitting.worth() == 0
  sitting.advance()
  expect sitting.articles().map(it => it.text()) == ["Ships shall be rescued."]
}

test "the clerk needs a breath between yawns, runs out, and stops at the adjournment" {
  day = day_with([Item { beat: 10, motion: ships, needs: 1 }])
  expect replay(day, [0, 1, 2, 6]).room.yawns == [0, 2]
  var over = replay(day, [])
  over.advance()
  expect over.room.beat == 13 and not over.yawn()
}

test "a later yawn never changes a vote that has been called" {
  day = day_with(List.filled_by(16, beat => Item { beat, motion: ships, needs: 1 }))
  second = each(2..16)
  expect replay(day, [0, second]).votes()[..second + 1] == replay(day, [0]).votes()[..second + 1]
}

test "of several seconders, just those whose arms are down are missing" {
  seconded = Item { beat: 0, motion: ships, needs: 1, seconders: [:pajamas, :kipland] }
  counted = replay(day_with(List.filled_by(6, beat => Item { ..seconded, beat })), [0]).votes()
  expect counted[1].missing_seconders() == [:pajamas, :kipland]
  expect counted[3].missing_seconders() == [:pajamas]
  expect counted[5].missing_seconders() == [:kipland]
  expect counted.filter(it => it.is_passed).map(it => it.item.beat) == [4]
}
