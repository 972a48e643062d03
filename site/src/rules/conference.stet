// The conference has no last day. After the scripted ones, each is made up from its number. The
// yawns are chosen first and the agenda is fitted to them, so that every day can be won.
//
// Saved treaties are worked out from these days. So draw only with `below`, `float` and `sample`,
// which Stet promises to keep the same from one release to the next.
import random { Rng }
import ./nations { Delegate, Nation, Person, Span }
import ./room { Room }
import ./scripted_days
import ./sitting { Day, has_one_seat_each, is_in_order }
import ./topics { Topic }
import ./treaty { Motion, clause }
import ./votes { Item }

pub type DayNumber = Int where it >= 1

// The day is cut into slots, and each has a vote in one of its first few beats.
const slots = 7
const first_slot = 9
const slot_length = 6
const choices_in_slot = 3
const useful_slots = 4

pub fn day(number: DayNumber) -> Day {
  claim is_in_order(result.agenda) and has_one_seat_each(result.delegates)

  if scripted_days.all.get(number - 1) is some(scripted) { return scripted }

  var rng = random.new(number)
  delegates = invite(edit rng)
  solution: List<Int> = [4 + rng.below(4), 18 + rng.below(6), 34 + rng.below(6)]
  Day {
    title: topics.titles[(number - scripted_days.all.size - 1) % topics.titles.size],
    briefing: "The chair has found some more agenda. There are {delegates.size} nations at the "
      + "table today, and three yawns are enough for a perfect treaty.",
    agenda: fit_agenda(edit rng, rehearse(delegates, solution)),
    delegates,
    solution,
  }
}

// Two neighbors face the clerk, and everyone else watches someone who sits nearer to those two.
fn invite(edit rng: Rng) -> List<Delegate> {
  claim has_one_seat_each(result)

  count = 6 + rng.below(5)
  guests = rng.sample(Nation.all, count)
  left = 1 + rng.below(count - 3)
  right = left + 1

  var delegates = List<Delegate>()
  for seat, nation in guests {
    reach = 1 + rng.below(2)
    nearer = if seat < left { min(seat + reach, left) } else { max(seat - reach, right) }
    watched: Person = if left <= seat <= right { :clerk } else { :delegate(guests[nearer]) }
    delegates.push(Delegate { nation, watches: [watched] })
  }

  reader = left + rng.below(2)
  from = rng.below(32)
  delegates[reader].newspaper = Span { from, to: from + 12 }
  delegates
}

fn rehearse(delegates: List<Delegate>, yawns: [Int]) -> Room {
  var rehearsal = Room(delegates)
  for beat in 0..first_slot + slots * slot_length {
    if yawns.has(beat) { rehearsal.yawn() }
    rehearsal.advance()
  }

  rehearsal
}

// Who is stretching at one beat of the rehearsal.
data Showing { beat: Int, raised: List<Nation> }

fn Showing.arms(self) -> Int { @raised.sum(nation => nation.arms) }

spec fn is_in_slot(beat: Int, slot: Int) -> Bool {
  0 <= beat - first_slot - slot * slot_length < choices_in_slot
}

// The beats at which a slot's vote could be, from the one with the fewest arms up to the most.
fn showings(rehearsal: Room, slot: Int) -> List<Showing> {
  claim result.size == choices_in_slot
  claim every showing in result { is_in_slot(showing.beat, slot) }

  present = rehearsal.delegates.map(it => it.nation)
  found = List.filled_by(choices_in_slot, offset => {
    beat = first_slot + slot * slot_length + offset
    Showing { beat, raised: present.filter(nation => rehearsal.is_stretching(nation, beat)) }
  })

  found.sorted_by(it => it.arms())
}

// The liveliest slots get useful motions, which just pass. The rest get ridiculous ones, which
// just fail.
fn fit_agenda(edit rng: Rng, rehearsal: Room) -> List<Item> {
  claim every slot in 0..result.size { is_in_slot(result[slot].beat, slot) }

  choices = List.filled_by(slots, slot => showings(rehearsal, slot))
  peaks = choices.map(it => it[choices_in_slot - 1])
  liveliest = peaks.sorted_by(it => -it.arms())

  var drafter = Drafter { fresh: rng.sample(topics.all, slots) }, agenda = List<Item>()
  for slot, peak in peaks {
    if peak.arms() > 0 and liveliest[..useful_slots].has(peak) {
      seconders = if rng.float() < 0.35 { rng.sample(peak.raised, 1) } else { [] }
      needs = max(1, peak.arms() - rng.below(2))
      agenda.push(Item { beat: peak.beat, motion: drafter.useful(edit rng), needs, seconders })
    } else {
      lull = choices[slot][0]
      motion = drafter.ridiculous(edit rng)
      agenda.push(Item { beat: lull.beat, motion, needs: lull.arms() + 1 })
    }
  }

  agenda
}

// `amendable` has the topics whose useful clause is on the agenda, and has no amendment yet.
data Drafter { fresh: List<Topic>, amendable: List<Topic> = [] }

fn Drafter.next_topic(edit self) -> Topic { @fresh.pop() else panic("each slot has a topic") }

fn Drafter.useful(edit self, edit rng: Rng) -> Motion {
  if rng.float() < 0.4 and @amendable.pop() is some(earlier) {
    return useful_clause(earlier).rider(earlier.good_rider, 2)
  }

  topic = @next_topic()
  @amendable.push(topic)
  useful_clause(topic)
}

fn Drafter.ridiculous(edit self, edit rng: Rng) -> Motion {
  if rng.float() < 0.6 and @amendable.pop() is some(earlier) {
    if rng.float() < 0.5 { return useful_clause(earlier).rider(earlier.bad_rider, -2) }
    return useful_clause(earlier).rewording(earlier.ridiculous, -2)
  }

  topic = @next_topic()
  clause(topic.subject, topic.ridiculous, -3)
}

fn useful_clause(topic: Topic) -> Motion { clause(topic.subject, topic.useful, 3) }
