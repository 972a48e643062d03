// The agenda, and how the nearsighted chair counts a vote.
import ./nations { Nation }
import ./room { Room }
import ./treaty { Motion }

// An item is put to the vote at `beat`. It passes if at least `needs` arms are up, and all of its
// seconders are among those who are stretching.
pub data Item { key beat: Int, motion: Motion, needs: Int, seconders: List<Nation> = [] }

pub data Vote { item: Item, in_favor: List<Nation>, arms: Int, is_passed: Bool }

// The clerk isn't a delegate, and yawns with a hand over the mouth, so has no vote.
pub spec fn arms_raised(room: Room, beat: Int) -> Int {
  room.delegates.sum(it => if room.is_stretching(it.nation, beat) { it.nation.arms } else { 0 })
}

// Those who are stretching, in the order of their seats.
pub spec fn ayes(room: Room, beat: Int) -> [Nation] {
  room.delegates.filter(it => room.is_stretching(it.nation, beat)).map(it => it.nation)
}

pub spec fn carries(room: Room, item: Item) -> Bool {
  arms_raised(room, item.beat) >= item.needs
    and item.seconders.all(nation => room.is_stretching(nation, item.beat))
}

pub fn call(room: Room, item: Item) -> Vote {
  claim result.item == item
  claim result.arms == arms_raised(room, item.beat)
  claim result.is_passed == carries(room, item)
  claim result.in_favor == ayes(room, item.beat)

  // The chair never blames a seconder whose arm was up, and never overlooks one whose arm wasn't.
  claim every nation: Nation {
    result.missing_seconders().has(nation)
      == (item.seconders.has(nation) and not room.is_stretching(nation, item.beat))
  }

  // If a motion has enough arms and still fails, he has someone to name.
  claim if result.arms >= item.needs { result.is_passed == result.missing_seconders().is_empty() }

  // The chair never makes up a vote in a room where nobody has caught a yawn.
  claim if room.bouts.is_empty() { result.arms == 0 }

  var in_favor = List<Nation>(), arms = 0
  for seat, delegate in room.delegates {
    invariant every nation: Nation {
      in_favor.has(nation)
        == (room.is_stretching(nation, item.beat)
          and room.delegates[..seat].any(it => it.nation == nation))
    }

    if room.is_stretching(delegate.nation, item.beat) {
      in_favor.push(delegate.nation)
      arms += delegate.nation.arms
    }
  }

  is_seconded = item.seconders.all(nation => room.is_stretching(nation, item.beat))
  Vote { item, in_favor, arms, is_passed: arms >= item.needs and is_seconded }
}

pub fn Vote.missing_seconders(self) -> List<Nation> {
  claim every nation: Nation {
    result.has(nation) == (@item.seconders.has(nation) and not @in_favor.has(nation))
  }

  @item.seconders.filter(nation => not @in_favor.has(nation))
}
