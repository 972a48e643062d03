import test_tabs { css }
import ../playing { begin, open_game, play, wait_beats }
import ../rules/conference
import ../rules/sitting

test "a line of sight runs from whoever is seen to their watcher" with test_tabs {
  // San Siesta sits at the far left and watches Kipland, who watches the clerk in the middle.
  tab = open_game()
  expect tab.count(css(`.thread[d^="M350.5 "][d*=" 175.5 "]`)) == 1
  expect tab.count(css(`.thread[d^="M500.0 "][d*=" 350.5 "]`)) == 1
  expect tab.count(css(".thread")) == 4
}

test "in every beat, the hall and the agenda show what the rules say" with test_tabs {
  set_time_limit(120s)

  // The fifth day has two newspapers, and the tenth is a generated one with ten nations.
  number = each(5, 10)
  day = conference.day(number)
  played = sitting.replay(day, day.solution)
  tab = open_game(day: number)
  begin(tab)
  for beat in 0..day.length() {
    if day.solution.has(beat) { tab.click("Yawn") }
    stretching =
      day.delegates.map(it => it.nation).filter(it => played.room.is_stretching(it, beat))
    titles = stretching.map(it => copy it.title)
    expect tab.texts(css(".place-card.stretching")) == titles
    expect tab.count(css(".arm.raised")) == stretching.sum(it => it.arms)
    expect tab.attribute(css(".hall > svg"), "aria-label")
      == if titles.is_empty() {
        "Nobody is stretching."
      } else {
        "Stretching: {titles.join(", ")}."
      }

    // A mouth is open just when its yawn is catching.
    expect tab.count(css(".clerk .gape")) == if day.solution.has(beat) { 1 } else { 0 }
    expect tab.count(css(".clerk.recovering")) == if day.solution.has(beat - 1) { 1 } else { 0 }
    for nation in day.delegates.map(it => it.nation) {
      expect tab.count(css("[data-nation={nation.name}] .gape"))
        == if stretching.has(nation) { 1 } else { 0 }
    }

    readers = day.delegates.filter(it => it.is_reading(beat))
    expect tab.count(css(".newspaper")) == readers.size
    expect tab.count(css(".sightline.blocked")) == readers.sum(it => it.watches.size)

    called = played.votes().filter(it => it.item.beat <= beat)
    (passed, failed) = (called.filter(it => it.is_passed), called.filter(it => not it.is_passed))
    expect tab.texts(css(".agenda .passed .motion b"))
      == passed.map(it => it.item.motion.phrase.words)
    expect tab.texts(css(".agenda .failed .motion b"))
      == failed.map(it => it.item.motion.phrase.words)
    wait_beats(1)
  }
}

test "the clerk yawns for one beat, recovers for one, and is then as usual" with test_tabs {
  // Dozania lowers his newspaper in beat 12.
  tab = open_game(day: 5)
  play(tab, [], until: 11)
  tab.click("Yawn")
  expect tab.count(css(".clerk .gape")) == 1 and tab.count(css(".clerk.recovering")) == 0
  wait_beats(1)
  expect tab.count(css(".clerk .gape")) == 0 and tab.count(css(".clerk.recovering")) == 1
  wait_beats(1)
  expect tab.count(css(".clerk .gape, .clerk.recovering")) == 0
  expect tab.texts(css(".place-card.stretching")) == ["Kipland"]
  expect tab.texts(css(".place-card.alert")).has("Dozania")
}
