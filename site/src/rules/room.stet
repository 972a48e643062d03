// How yawns spread around the table, a beat at a time.
import ./nations { Delegate, Nation, Person, is_in_view }

// One delegate's yawn, from the beat when it's caught to the beat when immunity has worn off.
pub data Bout { nation: Nation, source: Person, caught: Int, starts: Int, ends: Int, recovers: Int }

pub fn Bout.is_stretching(self, beat: Int) -> Bool { @starts <= beat < @ends }

// From catching a yawn until they recover, a delegate can't catch another.
pub fn Bout.covers(self, beat: Int) -> Bool { @caught <= beat < @recovers }

fn is_yawning(yawns: [Int], bouts: [Bout], person: Person, beat: Int) -> Bool {
  match person {
    :clerk => yawns.has(beat)
    :delegate(nation) => bouts.any(bout => bout.nation == nation and bout.is_stretching(beat))
  }
}

fn is_occupied(bouts: [Bout], nation: Nation, beat: Int) -> Bool {
  bouts.any(bout => bout.nation == nation and bout.covers(beat))
}

// The spec functions say what the rules mean. They work from just the beat when a yawn was caught
// and the nation's timing, and call none of the code, so a slip there can't change them too.

spec fn keeps_personal_time(bout: Bout) -> Bool {
  bout.starts == bout.caught + bout.nation.delay
    and bout.ends == bout.starts + bout.nation.stretch
    and bout.recovers == bout.ends + bout.nation.immunity
}

spec fn catches(bouts: [Bout], nation: Nation, beat: Int) -> Bool {
  any bout in bouts { bout.nation == nation and bout.caught == beat }
}

// Arms are up from the end of a delegate's own delay, for as long as their own stretch lasts.
pub spec fn has_arms_up(bouts: [Bout], nation: Nation, beat: Int) -> Bool {
  any bout in bouts {
    bout.nation == nation and 0 <= beat - bout.caught - nation.delay < nation.stretch
  }
}

spec fn is_contagious(yawns: [Int], bouts: [Bout], person: Person, beat: Int) -> Bool {
  match person {
    :clerk => yawns.has(beat)
    :delegate(nation) => has_arms_up(bouts, nation, beat)
  }
}

// Every earlier yawn of theirs has run its course, to the end of its immunity.
spec fn is_susceptible(bouts: [Bout], nation: Nation, beat: Int) -> Bool {
  every bout in bouts {
    if bout.nation == nation and bout.caught < beat {
      beat - bout.caught >= nation.delay + nation.stretch + nation.immunity
    }
  }
}

// A room remembers every yawn so far, so its claims are about its whole history. `yawns` has the
// beats when the clerk yawned.
pub type Room {
  pub readonly delegates: List<Delegate>,
  pub readonly beat: Int,
  pub readonly yawns: List<Int>,
  pub readonly bouts: List<Bout>,
}
  claim @beat >= 0
  claim every bout in @bouts { 0 <= bout.caught < @beat and keeps_personal_time(bout) }
  // A yawn is caught only from someone who is in view, and who is yawning at that moment.
  claim every bout in @bouts {
    @delegates.any(it => it.nation == bout.nation and is_in_view(it, bout.source, bout.caught))
  }
  claim every bout in @bouts { is_contagious(@yawns, @bouts, bout.source, bout.caught) }
  // Nobody catches a yawn until the immunity from their last one has worn off.
  claim every later in 0..@bouts.size {
    every earlier in 0..later {
      if @bouts[earlier].nation == @bouts[later].nation {
        @bouts[earlier].recovers <= @bouts[later].caught
      }
    }
  }
  // Nobody is spared. So immunity ends on time, and a newspaper is no help once it's down.
  claim every beat in 0..@beat {
    every delegate in @delegates {
      every person in delegate.watches {
        if is_in_view(delegate, person, beat)
            and is_contagious(@yawns, @bouts, person, beat)
            and is_susceptible(@bouts, delegate.nation, beat) {
          catches(@bouts, delegate.nation, beat)
        }
      }
    }
  }

pub fn Room.new(take delegates: List<Delegate>) -> Room {
  claim result.delegates == old delegates and result.beat == 0
  claim result.yawns.is_empty() and result.bouts.is_empty()

  Room { delegates, beat: 0, yawns: [], bouts: [] }
}

pub fn Room.is_stretching(self, nation: Nation, beat: Int) -> Bool {
  claim result == has_arms_up(@bouts, nation, beat)

  is_yawning(@yawns, @bouts, :delegate(nation), beat)
}

// The clerk yawns during the current beat.
pub fn Room.yawn(edit self) {
  claim identical(self, Room { ..old self, yawns: @yawns }) and @yawns == old @yawns + [@beat]

  @yawns.push(@beat)
}

// Ends the current beat, in which everyone who could catch a yawn and saw one has caught it.
pub fn Room.advance(edit self) {
  claim @beat == old @beat + 1 and @delegates == old @delegates and @yawns == old @yawns

  // No arm goes up or comes down in a beat that the chair may already have counted.
  claim every nation: Nation {
    every beat in 0..=old @beat {
      @is_stretching(nation, beat) == old @is_stretching(nation, beat)
    }
  }

  for seat, delegate in @delegates {
    invariant every bout in old @bouts { @bouts.has(bout) }
    invariant every bout in @bouts { bout.caught == @beat or (old @bouts).has(bout) }
    invariant every done in @delegates[..seat] {
      every person in done.watches {
        if is_in_view(done, person, @beat)
            and is_contagious(@yawns, old @bouts, person, @beat)
            and is_susceptible(old @bouts, done.nation, @beat) {
          catches(@bouts, done.nation, @beat)
        }
      }
    }

    if delegate.is_reading(@beat) or is_occupied(@bouts, delegate.nation, @beat) { continue }
    seen = delegate.watches.first_where(person => is_yawning(@yawns, @bouts, person, @beat))
    if seen is some(source) { @bouts.push(catch_yawn(delegate.nation, source, @beat)) }
  }

  @beat += 1
}

fn catch_yawn(nation: Nation, source: Person, caught: Int) -> Bout {
  starts = caught + nation.delay
  ends = starts + nation.stretch
  Bout { nation, source, caught, starts, ends, recovers: ends + nation.immunity }
}

pub type Mood = alert | drowsy | stretching | immune

pub fn Room.mood(self, nation: Nation) -> Mood {
  // A delegate looks to be stretching just when the chair would count them.
  claim (result == :stretching) == @is_stretching(nation, @beat)

  // A delegate looks alert just when they can catch a yawn, and drowsy just when one is on its way.
  claim (result == :alert) == is_susceptible(@bouts, nation, @beat)
  claim (result == :drowsy)
    == @bouts.any(it => it.nation == nation and @beat - it.caught < nation.delay)

  bout = @bouts.first_where(it => it.nation == nation and it.covers(@beat)) else return :alert
  if @beat < bout.starts { :drowsy } else if @beat < bout.ends { :stretching } else { :immune }
}

// The clerk yawned in the same beats in both, of those that are over in `one`.
pub spec fn has_same_past(one: Room, other: Room) -> Bool {
  one.delegates == other.delegates
    and one.beat <= other.beat
    and every beat in 0..one.beat { one.yawns.has(beat) == other.yawns.has(beat) }
}

// Who stretches when depends on nothing but the delegates and the clerk's earlier yawns.
pub proof fn same_yawns_raise_same_arms(one: Room, other: Room) {
  require has_same_past(one, other)
  claim every nation: Nation {
    every beat: Int {
      if beat <= one.beat or one.beat == other.beat {
        has_arms_up(one.bouts, nation, beat) == has_arms_up(other.bouts, nation, beat)
      }
    }
  }

  claim if one.beat == other.beat {
    every nation: Nation { one.mood(nation) == other.mood(nation) }
  }

  same_catches_before(one, other, one.beat)
}

// Each yawn that was caught in `other` before that beat was caught in `one` too.
spec fn has_catches_of(one: Room, other: Room, until: Int) -> Bool {
  every bout in other.bouts {
    if bout.caught < until { catches(one.bouts, bout.nation, bout.caught) }
  }
}

// By induction on the beats, since who catches a yawn in one depends only on those before it.
proof fn same_catches_before(one: Room, other: Room, until: Int) {
  require has_same_past(one, other)
  require 0 <= until <= one.beat
  claim has_catches_of(one, other, until) and has_catches_of(other, one, until)

  if until > 0 { same_catches_before(one, other, until - 1) }
}
