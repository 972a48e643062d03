// What every day has to be like, whether it's written by hand or generated.
import ./sitting { Day }
import ./treaty { Motion }

// The most that a treaty could be worth, if the clerk could pick any of the motions to pass.
fn ceiling(passed: [Motion], rest: [Motion]) -> Int {
  next = rest.first() else return treaty.worth(treaty.draft(passed))
  max(ceiling(passed, rest[1..]), ceiling(passed + [next], rest[1..]))
}

pub fn expect_fair(day: Day) {
  motions = day.agenda.map(item => item.motion)
  present = day.delegates.map(it => it.nation)
  expect day.best_worth() == ceiling([], motions) and day.best_worth() > 0
  expect sitting.replay(day, day.solution).room.yawns == day.solution
  expect 2 <= day.allowance() <= 3
  expect sitting.replay(day, []).articles().is_empty()
  expect Set.of(present).size == present.size and present.size <= 10

  for delegate in day.delegates {
    expect not delegate.watches.is_empty()
    for person in delegate.watches {
      if person is :delegate(other) { expect present.has(other) and other != delegate.nation }
    }
  }

  for at, item in day.agenda {
    earlier = motions[..at].count(it => it.kind == :clause and it.subject == item.motion.subject)
    expect earlier == if item.motion.kind == :clause { 0 } else { 1 }
    expect item.seconders.all(nation => present.has(nation))
    expect at == 0 or item.beat >= day.agenda[at - 1].beat + 4
  }
}
