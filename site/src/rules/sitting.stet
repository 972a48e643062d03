// One day of the conference, as it's played.
import ./nations { Delegate, Nation }
import ./room { Room }
import ./treaty { Article, Motion }
import ./votes { Item, Vote }

// The clerk's yawns are at least this many beats apart, so that a double click doesn't waste one.
pub const breath = 2

// The sitting goes on for this many beats after its last vote.
const closing_remarks = 3

// The agenda is in the order of its beats. `solution` has beats at which to yawn for the best
// treaty that the day allows, and the clerk gets as many yawns as it uses.
pub data Day {
  title: Text,
  briefing: Text,
  delegates: List<Delegate>,
  agenda: List<Item>,
  solution: List<Int>,
}

// The votes come in the agenda's order, so an amendment that's further down it is a later one.
pub spec fn is_in_order(agenda: [Item]) -> Bool {
  every later in 0..agenda.size {
    every earlier in 0..later { agenda[earlier].beat < agenda[later].beat }
  }
}

// A nation with two seats would have its arms counted twice.
pub spec fn has_one_seat_each(delegates: [Delegate]) -> Bool {
  every later in 0..delegates.size {
    every earlier in 0..later { delegates[earlier].nation != delegates[later].nation }
  }
}

pub spec fn adjournment(day: Day) -> Int {
  last = day.agenda.last() else return closing_remarks
  last.beat + closing_remarks
}

pub fn Day.length(self) -> Int {
  claim result == adjournment(self)

  // The day never ends before a vote.
  claim if is_in_order(@agenda) {
    every item in @agenda { item.beat < result }
  }

  (@agenda.last()?.beat else 0) + closing_remarks
}

pub fn Day.allowance(self) -> Int { @solution.size }

pub fn Day.best_worth(self) -> Int { replay(self, @solution).worth() }

// The clerk gets no more yawns than the day allows, all while it lasts, and none in two beats
// running.
pub spec fn is_allowed(day: Day, yawns: [Int]) -> Bool {
  yawns.size <= day.solution.size
    and (every beat in yawns { 0 <= beat < adjournment(day) })
    and every later in 0..yawns.size {
      every earlier in 0..later { yawns[earlier] + 1 < yawns[later] }
    }
}

pub type Sitting { pub readonly day: Day, pub readonly room: Room }
  claim @room.delegates == @day.delegates
  claim is_allowed(@day, @room.yawns)
  claim every beat in @room.yawns { beat <= @room.beat }
  claim @room.beat <= max(0, adjournment(@day))

pub fn Sitting.new(day: Day) -> Sitting {
  claim result.day == day and result.room.beat == 0 and result.room.yawns.is_empty()

  Sitting { day, room: Room(day.delegates) }
}

pub fn Sitting.is_over(self) -> Bool { @room.beat >= @day.length() }

// Every vote has been called, so no yawn can change the day's articles.
pub fn Sitting.is_decided(self) -> Bool {
  claim result == (@votes().size == @day.agenda.size)

  @day.agenda.all(item => item.beat <= @room.beat)
}

pub fn Sitting.yawns_left(self) -> Int { @day.allowance() - @room.yawns.size }

pub fn Sitting.is_out_of_breath(self) -> Bool {
  @room.yawns.any(beat => @room.beat < beat + breath)
}

pub fn Sitting.can_yawn(self) -> Bool {
  @yawns_left() > 0 and not @is_out_of_breath() and not @is_over()
}

// No arm has gone up or come down in a beat that the chair may already have counted.
spec fn keeps_the_past(before: Room, after: Room) -> Bool {
  every nation: Nation {
    every beat in 0..=before.beat {
      room.has_arms_up(after.bouts, nation, beat) == room.has_arms_up(before.bouts, nation, beat)
    }
  }
}

// Returns false if the clerk can't yawn now.
pub fn Sitting.yawn(edit self) -> Bool {
  claim result == is_allowed(@day, old @room.yawns + [@room.beat])
  claim if result {
    @room.yawns == old @room.yawns + [@room.beat]
  } else {
    identical(self, old self)
  }

  claim @day == old @day and @room.beat == old @room.beat and @room.bouts == old @room.bouts

  if not @can_yawn() { return false }
  @room.yawn()
  true
}

pub fn Sitting.advance(edit self) {
  claim @day == old @day and @room.yawns == old @room.yawns
  claim if old @room.beat < adjournment(@day) {
    @room.beat == old @room.beat + 1
  } else {
    identical(self, old self)
  }

  claim keeps_the_past(old @room, @room)

  if not @is_over() { @room.advance() }
}

fn Sitting.called(self) -> List<Item> { @day.agenda.filter(item => item.beat <= @room.beat) }

// The votes that have been called so far.
pub fn Sitting.votes(self) -> List<Vote> {
  claim result.map(vote => vote.item) == @day.agenda.filter(item => item.beat <= @room.beat)
  claim every vote in result { vote.arms == votes.arms_raised(@room, vote.item.beat) }
  claim every vote in result { vote.is_passed == votes.carries(@room, vote.item) }
  claim every vote in result { vote.in_favor == votes.ayes(@room, vote.item.beat) }

  @called().map(item => votes.call(@room, item))
}

pub fn Sitting.passed(self) -> List<Item> {
  claim result == @day.agenda
    .filter(item => item.beat <= @room.beat)
    .filter(item => votes.carries(@room, item))

  @called().filter(item => votes.call(@room, item).is_passed)
}

// The motions whose votes have come up and had the arms that they needed, in the agenda's order.
pub spec fn Sitting.carried(self) -> [Motion] {
  @day.agenda
    .filter(item => item.beat <= @room.beat)
    .filter(item => votes.carries(@room, item))
    .map(item => item.motion)
}

pub fn Sitting.articles(self) -> List<Article> {
  claim treaty.is_treaty_of(result, @carried())

  // No words get into the treaty from a motion that failed, or whose vote is still to come.
  claim every article in result {
    every phrase in article.terms {
      any item in @day.agenda {
        item.beat <= @room.beat
          and votes.carries(@room, item)
          and item.motion.subject == article.subject
          and item.motion.phrase == phrase
      }
    }
  }

  // There are just as many articles as there are clauses that the chair has declared passed.
  claim result.size == @votes().count(it => it.is_passed and it.item.motion.kind == :clause)

  treaty.draft(@passed().map(item => item.motion))
}

pub fn Sitting.worth(self) -> Int { treaty.worth(@articles()) }

// An amendment can pass when its clause didn't, and then it changes nothing.
pub fn Sitting.is_moot(self, vote: Vote) -> Bool {
  vote.is_passed and not @articles().any(it => it.subject == vote.item.motion.subject)
}

pub spec fn has_a_yawn_ready(played: Sitting, beat: Int) -> Bool {
  beat < adjournment(played.day)
    and played.room.yawns.count(it => it < beat) < played.day.solution.size
    and played.room.yawns.all(it => it != beat - 1)
}

// How the sitting would end if, from here on, the clerk tried to yawn at just these beats.
pub fn Sitting.played_out(take self, yawns: [Int]) -> Sitting {
  claim terminates
  claim result.day == old @day and result.room.beat == max(0, adjournment(result.day))
  claim keeps_the_past(old @room, result.room)

  // The yawns so far stay, and one that's tried is released unless the clerk can't yawn just then.
  claim every beat: Int {
    result.room.yawns.has(beat)
      == ((old @room.yawns).has(beat)
        or (beat >= old @room.beat and yawns.has(beat) and has_a_yawn_ready(result, beat)))
  }

  // Yawns that a clerk could really have made are all released, in their order.
  spec is_rerun =
    old @room.beat == 0 and (old @room.yawns).is_empty() and is_allowed(old @day, yawns)
  claim if is_rerun { result.room.yawns == yawns }

  while not @is_over() {
    invariant @room.beat >= old @room.beat and @day == old @day
    invariant every beat: Int {
      @room.yawns.has(beat)
        == ((old @room.yawns).has(beat)
          or (old @room.beat <= beat < @room.beat
            and yawns.has(beat)
            and has_a_yawn_ready(self, beat)))
    }

    invariant if is_rerun {
      @room.yawns.size <= yawns.size
        and @room.yawns == yawns[..@room.yawns.size]
        and every beat in yawns[@room.yawns.size..] { beat >= @room.beat }
    }

    if yawns.has(@room.beat) { _ = @yawn() }
    @advance()
  }

  self
}

// The sitting as it stood when that beat began. The clerk gets back each yawn from then on.
pub fn Sitting.wound_back(self, beat: Int) -> Sitting {
  require 0 <= beat <= @room.beat
  claim result.day == @day and result.room.beat == beat
  claim result.room.yawns == @room.yawns.filter(it => it < beat)

  // Going back never changes a vote that it doesn't undo.
  claim result.votes() == @votes().filter(vote => vote.item.beat <= beat)

  var again = Sitting(@day)
  while again.room.beat < beat {
    invariant again.room.yawns.size <= @room.yawns.size
      and again.room.yawns == @room.yawns[..again.room.yawns.size]
    invariant every yawn in again.room.yawns { yawn < again.room.beat }
    invariant every yawn in @room.yawns[again.room.yawns.size..] { yawn >= again.room.beat }

    if @room.yawns.has(again.room.beat) { _ = again.yawn() }
    again.advance()
  }

  spec kept = again.room.yawns.size
  proof filter_none(@room.yawns[kept..], it => it < beat)
  proof only_the_yawns_matter(again, self)
  again
}

pub fn replay(day: Day, yawns: [Int]) -> Sitting {
  claim terminates
  claim result.day == day and result.room.beat == max(0, adjournment(day))
  claim every beat in result.room.yawns { yawns.has(beat) }
  claim if is_allowed(day, yawns) { result.room.yawns == yawns }

  Sitting(day).played_out(yawns)
}

// A save holds only the yawns, and is made as early as the last vote. Playing them again gives the
// treaty that the clerk saw being made.
pub proof fn a_save_gives_its_treaty(played: Sitting) {
  require played.is_over() or played.is_decided()
  claim replay(played.day, played.room.yawns).articles() == played.articles()

  again = replay(played.day, played.room.yawns)
  room.same_yawns_raise_same_arms(played.room, again.room)
  filter_same(
    played.called(),
    item => votes.carries(played.room, item),
    item => votes.carries(again.room, item),
  )
}

// It doesn't matter how a sitting got to where it is. So one that's been wound back and on has the
// same delegates, votes and articles as an unbroken one with its yawns.
pub proof fn only_the_yawns_matter(one: Sitting, other: Sitting) {
  require one.day == other.day and room.has_same_past(one.room, other.room)
  claim one.votes() == other.votes().filter(vote => vote.item.beat <= one.room.beat)
  claim if one.room.beat == other.room.beat {
    one.articles() == other.articles()
      and every nation: Nation { one.room.mood(nation) == other.room.mood(nation) }
  }

  room.same_yawns_raise_same_arms(one.room, other.room)
  same_votes_so_far(one.room, other.room, one.day.agenda)
  filter_same(
    one.called(),
    item => votes.carries(one.room, item),
    item => votes.carries(other.room, item),
  )
}

// By induction on the agenda.
proof fn same_votes_so_far(one: Room, other: Room, agenda: [Item]) {
  require room.has_same_past(one, other)
  claim agenda.filter(item => item.beat <= one.beat).map(item => votes.call(one, item))
    == agenda
      .filter(item => item.beat <= other.beat)
      .map(item => votes.call(other, item))
      .filter(vote => vote.item.beat <= one.beat)

  last = agenda.last() else return
  same_votes_so_far(one, other, agenda[..agenda.size - 1])
  room.same_yawns_raise_same_arms(one, other)
  if last.beat <= one.beat { same_arms_make_same_vote(one, other, last) }
}

proof fn same_arms_make_same_vote(one: Room, other: Room, item: Item) {
  require one.delegates == other.delegates
  require every nation: Nation {
    one.is_stretching(nation, item.beat) == other.is_stretching(nation, item.beat)
  }

  claim votes.call(one, item) == votes.call(other, item)

  filter_same(
    one.delegates,
    it => one.is_stretching(it.nation, item.beat),
    it => other.is_stretching(it.nation, item.beat),
  )
}
