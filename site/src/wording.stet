// How motions, votes and the treaty's notes are put into words.
import ./rules/nations { Nation }
import ./rules/sitting { Sitting }
import ./rules/treaty { Article }
import ./rules/votes { Item, Vote }

pub fn signed(worth: Int) -> Text {
  if worth > 0 { "+{worth}" } else if worth < 0 { "−{-worth}" } else { "0" }
}

pub fn arms(count: Int) -> Text { count.with_noun("arm", "arms") }

fn names(listed: [Nation]) -> Text { listed.map(it => it.title).join(" and ") }

// The class that colors something of this worth.
pub fn tone(worth: Int) -> Literal {
  if worth > 0 { "useful" } else { "ridiculous" }
}

// The words that come before a motion's own phrase.
pub fn lead_in(item: Item, today: Sitting) -> Text {
  motion = item.motion
  match motion.kind {
    :clause => "{motion.subject} "
    :rewording => "{motion.subject}, instead, "
    :rider => "{clause_before(item, today).words()}, "
  }
}

// The clause that a rider would be added to, with the amendments that have passed ahead of it.
fn clause_before(rider: Item, today: Sitting) -> Article {
  passed = today.passed()
  earlier = today.day.agenda.filter(
    it => it.beat < rider.beat and it.motion.subject == rider.motion.subject
  )
  standing = earlier.filter(it => it.motion.kind == :clause or passed.has(it))
  treaty.draft(standing.map(it => it.motion)).first() else panic("that rider has no clause")
}

// A clause comes before its amendments, so it's the day's first item with its subject.
pub fn clause_number(amendment: Item, today: Sitting) -> Int {
  index = today.day.agenda.find_where(it => it.motion.subject == amendment.motion.subject)
  1 + (index else panic("that subject isn't on the agenda"))
}

pub fn requirement(item: Item) -> Text {
  if item.seconders.is_empty() { return "Needs {arms(item.needs)}" }
  "Needs {arms(item.needs)}, with {names(item.seconders)}"
}

pub fn outcome(vote: Vote, today: Sitting) -> Text {
  if today.is_moot(vote) {
    return "Passed with {arms(vote.arms)}, but item {clause_number(vote.item, today)} had failed"
  }

  if vote.is_passed { return "Passed with {arms(vote.arms)}" }
  if vote.arms < vote.item.needs { return "Failed with {vote.arms} of {arms(vote.item.needs)}" }
  "Failed without {names(vote.missing_seconders())}"
}

// The note after an article that was passed again on these later days, if there were any.
pub fn reaffirmation(days: [Int]) -> Text? {
  match days {
    [] => none
    [only] => "(Reaffirmed on day {only}.)"
    [first, second] => "(Reaffirmed on days {first} and {second}.)"
    [first, second, third] => "(Reaffirmed on days {first}, {second} and {third}.)"
    else => "(Reaffirmed on {days.size} later days.)"
  }
}

const delight: List<Text> = [
  "Such enthusiasm!",
  "And cheering, too!",
  "Moved to tears, I see.",
  "What vigor!",
  "How rousing!",
]

// What the chair says once he has counted.
pub fn ruling(vote: Vote) -> Text {
  if vote.is_passed {
    return "{arms(vote.arms)}. {delight[vote.item.beat % delight.size]} The ayes have it."
  }

  if vote.arms == 0 { return "Not one arm. Is anybody there? The motion fails." }
  if vote.arms < vote.item.needs { return "Only {arms(vote.arms)}. The motion fails." }
  "{arms(vote.arms)}, but nothing from {names(vote.missing_seconders())}. The motion fails."
}
