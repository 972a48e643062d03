import ./rules/conference
import ./rules/scripted_days

test "a vote that lacks only its seconder says so" {
  today = sitting.replay(scripted_days.all[2], [12])
  expect requirement(today.day.agenda[1]) == "Needs 1 arm, with Isle of Nod"
  expect outcome(today.votes()[1], today) == "Failed without Isle of Nod"
  expect ruling(today.votes()[1]) == "2 arms, but nothing from Isle of Nod. The motion fails."
}

test "with just enough arms, it's the missing seconders who are named, and only those" {
  today = Sitting(scripted_days.all[2])
  item = Item { ..today.day.agenda[1], needs: 2, seconders: [:nod, :dozania, :torporia] }
  vote = Vote { item, in_favor: [:espressia, :dozania], arms: 2, is_passed: false }
  expect outcome(vote, today) == "Failed without Isle of Nod and Torporia"
  expect ruling(vote) == "2 arms, but nothing from Isle of Nod and Torporia. The motion fails."
}

test "an amendment to a clause that failed is said to have had no effect" {
  today = sitting.replay(scripted_days.all[3], [15])
  expect outcome(today.votes()[2], today) == "Passed with 5 arms, but item 1 had failed"
}

test "on any day, a motion that passes names an item just when that's its clause, and failed" {
  set_time_limit(120s)
  var named = Set<Int>()
  for number in 1..=30 {
    day = conference.day(number)
    for beat in 0..day.length() {
      today = sitting.replay(day, [beat])
      called = today.votes()
      for vote in called.filter(it => it.is_passed) {
        var expected = "Passed with {arms(vote.arms)}"
        for at, other in called {
          motion = other.item.motion
          if motion.kind == :clause
              and motion.subject == vote.item.motion.subject
              and not other.is_passed {
            expected.add(", but item {at + 1} had failed")
            named.add(at + 1)
          }
        }

        expect outcome(vote, today) == expected
      }
    }
  }

  expect named.size > 3
}

test "a rider is read out after its clause, as that stands when the rider comes up" {
  day = scripted_days.all[3]
  rider = day.agenda[5]
  expect lead_in(rider, Sitting(day)) == "Ships in distress shall be noted in the minutes, "
  expect lead_in(rider, sitting.replay(day, day.solution))
    == "Ships in distress shall be rescued at once, "
}

test "an amendment that passes after a rider isn't read out ahead of it" {
  day = scripted_days.all[3]
  expect lead_in(day.agenda[3], sitting.replay(day, day.solution))
    == "The great river shall be kept clean, "
}

test "a note names up to three later days, and counts any more" {
  expect reaffirmation([]) is none
  expect reaffirmation([12]) == "(Reaffirmed on day 12.)"
  expect reaffirmation([20, 24]) == "(Reaffirmed on days 20 and 24.)"
  expect reaffirmation([20, 24, 27]) == "(Reaffirmed on days 20, 24 and 27.)"
  expect reaffirmation([20, 24, 27, 30]) == "(Reaffirmed on 4 later days.)"
  expect reaffirmation([16, 20, 24, 27, 30]) == "(Reaffirmed on 5 later days.)"
}
