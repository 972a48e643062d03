import json
import random
import test_tabs { BrowserTab, css, role }
import ./playing {
  begin, click_beat, counts, is_in_recess, marks_shown, move_sketch, open_game, pencil, plan_worth,
  play, read_treaty, settle, sketch_beat, wait_beats, yawn_in,
}
import ./rules/conference
import ./rules/diary
import ./rules/sitting
import ./wording

with test_tabs

test "the plenary is won by skipping from mark to mark, and going back over a fumble" {
  set_time_limit(120s)
  tab = open_game(day: 8)
  pencil(tab, [4, 21, 45])
  expect counts(tab, "as-planned") == "6/5 4/3 1/2 3/3 3/3 0/3 3/3 3/3"
  expect plan_worth(tab) == "The plan is worth +16 of 16"
  for _ in 0..2 {
    tab.click("Skip")
    expect is_in_recess(tab, 2)
  }

  yawn_in(tab, 4)
  tab.click("Skip")
  expect is_in_recess(tab, 19)
  expect tab.texts(css(".outcome")) == ["Passed with 6 arms", "Passed with 4 arms"]
  yawn_in(tab, 22)
  expect plan_worth(tab) == "The plan is worth +10 of 16"
  tab.click("Back")
  expect is_in_recess(tab, 20) and tab.is_visible("2 yawns left")
  expect plan_worth(tab) == "The plan is worth +16 of 16"

  yawn_in(tab, 21)
  tab.press("s")
  expect is_in_recess(tab, 43)
  yawn_in(tab, 45)
  tab.press("s")
  expect tab.count(css(".earned")) == 3 and tab.is_visible("Worth +16 of a possible 16")
  tab.reload()
  expect read_treaty(tab) == [
    "All future disputes shall be settled in open court, with no armies present.",
    "Schools shall be built before palaces.",
    "Junior clerks shall be allowed to go home, on full pay.",
  ]
}

test "a mark that an early yawn has crossed out is good again after going back" {
  set_time_limit(120s)
  tab = open_game(day: 8)
  pencil(tab, [4, 21, 45])
  play(tab, [4], until: 20)
  tab.click("Yawn")
  expect marks_shown(tab, kind: ".crossed_out") == "21"
  expect tab.is_visible(role(:img, "Mark in beat 21, crossed out"))
  expect plan_worth(tab) == "The plan is worth +10 of 16"
  tab.click("Back")
  expect is_in_recess(tab, 19) and marks_shown(tab, kind: ".to_come") == "21 45"
  yawn_in(tab, 19)
  expect marks_shown(tab, kind: ".crossed_out") == "45"
  expect plan_worth(tab) == "The plan is worth −2 of 16"
  tab.click("Back")
  expect is_in_recess(tab, 17)
}

test "Back goes to a missed mark's cue, and to beat 0 when there's no cue" {
  tab = open_game()
  play(tab, [1], until: 12)
  tab.press("b")
  expect is_in_recess(tab, 0) and tab.is_visible("2 yawns left") and tab.count(css(".outcome")) == 0
  pencil(tab, [6])
  tab.click("Resume")
  settle()
  wait_beats(12)
  expect tab.texts(css(".outcome")) == ["Failed with 0 of 2 arms"]
  expect marks_shown(tab, kind: ".missed") == "6" and not tab.is_visible("As planned")
  tab.click("Back")
  expect is_in_recess(tab, 4) and plan_worth(tab) == "The plan is worth +3 of 5"
  move_sketch(tab, 9)
  tab.click("Back")
  expect is_in_recess(tab, 0)
}

test "Back gives back a yawn that's made in beat 0, and does nothing in the briefing" {
  tab = open_game()
  tab.press("b")
  expect tab.is_visible("Begin the sitting") and tab.is_disabled("Back")
  tab.press("space")
  tab.press("space")
  expect tab.is_visible("1 yawn left")
  tab.press("b")
  wait_beats(2)
  expect is_in_recess(tab, 0) and tab.is_visible("2 yawns left")
}

test "a Skip that's too near the mark neither begins a sitting nor stops one" {
  tab = open_game()
  pencil(tab, [2])
  tab.press("s")
  begin(tab)
  tab.press("s")
  wait_beats(2)
  expect tab.is_visible("Yawn") and sketch_beat(tab) == 2
}

test "a held key winds the clock once" {
  key = each("b", "enter")
  tab = open_game()
  play(tab, [6, 21], until: 23)
  tab.focus("Back")
  tab.key_down(key)
  tab.key_repeat(key)
  tab.key_up(key)
  expect is_in_recess(tab, 19)
}

type Move = mark_ahead | run | yawn | back | skip | click_nearby | click_a_mark

// README.md's rules for the plan and the clock, on bare numbers. The page is in recess between
// moves.
data Model { now: Int = 0, yawns: List<Int> = [], marks: List<Int> = [], best: Int? = none }

fn Model.plan(self, allowance: Int) -> List<Int> {
  var beats = copy @yawns
  for mark in @marks.sorted() {
    is_clear = not beats.has(mark) and not beats.has(mark - 1)
    if mark >= @now and beats.size < allowance and is_clear { beats.push(mark) }
  }

  beats
}

fn Model.pencil(edit self, beat: Int, allowance: Int) {
  plan = @plan(allowance)
  if @marks.has(beat) {
    @marks.retain(it => it != beat)
  } else if beat >= @now and plan.size < allowance and plan.all(it => (it - beat).abs() > 1) {
    @marks.push(beat)
  }
}

fn Model.make(edit self, move: Move, beats: Int, day: sitting.Day, tab: BrowserTab) {
  plan = @plan(day.allowance())
  match move {
    :mark_ahead => {
      beat = min(@now + beats, day.length() - 1)
      pencil(tab, [beat])
      move_sketch(tab, @now)
      @pencil(beat, day.allowance())
    }
    :click_nearby | :click_a_mark => {
      nearby = (@now + beats - 3).clamp(0, day.length() - 1)
      beat = if move == :click_a_mark { @marks.get(beats % 3) else nearby } else { nearby }
      click_beat(tab, beat)
      tab.hover("Hint")
      @pencil(beat, day.allowance())
    }
    :run => {
      tab.press("space")
      settle()
      wait_beats(beats)
      tab.press("p")
      @now = min(@now + beats, day.length())
    }
    :yawn => {
      for key in ["space", "space", "p"] { tab.press(key) }
      if @yawns.size < day.allowance() and @yawns.all(it => it + 1 < @now) { @yawns.push(@now) }
    }
    :back => {
      tab.press("b")
      @now = max(0, (@yawns + @marks).map(it => it - 2).filter(it => it < @now).max() else 0)
      @yawns.retain(it => it < @now)
    }
    :skip => {
      tab.press("s")
      @now = max(@now, plan.get(@yawns.size).map(it => it - 2) else day.length())
    }
  }
}

fn compare_with_the_model(number: Int, seed: Int, moves: [Move]) {
  day = conference.day(number)
  tab = open_game(day: number)
  tab.press("space")
  tab.press("p")
  var model = Model {}, rng = random.new(10 * number + seed)
  for _ in 0..40 {
    move = if model.now == day.length() { Move.back } else { moves[rng.below(moves.size)] }
    model.make(move, rng.below(7), day, tab)

    unbroken = sitting.replay(day, model.yawns)
    called = unbroken.votes().filter(it => it.item.beat <= model.now)
    nations = day.delegates.map(it => it.nation)
    stretching = nations.filter(it => unbroken.room.is_stretching(it, model.now))
    expect sketch_beat(tab) == model.now
    expect marks_shown(tab) == model.marks.sorted().map(it => "{it}").join(" ")
    expect tab.texts(css(".place-card.stretching")) == stretching.map(it => copy it.title)
    expect tab.texts(css(".outcome")) == called.map(it => wording.outcome(it, unbroken))

    planned = sitting.replay(day, model.plan(day.allowance()))
    if planned.room.yawns == model.yawns {
      expect plan_worth(tab) is none and counts(tab, "as-planned") == ""
    } else {
      expect plan_worth(tab)
        == "The plan is worth {wording.signed(planned.worth())} of {day.best_worth()}"
      expect counts(tab, "as-planned")
        == planned.votes()[called.size..].map(it => "{it.arms}/{it.item.needs}").join(" ")
    }

    if called.size == day.agenda.size {
      model.best = max(unbroken.worth(), model.best else unbroken.worth())
    }

    saved = json.decode<diary.Diary>(tab.stored(:local, "diary") else `{"best_yawns":[]}`)
    expect saved.best_yawns.get(number - 1).map(it => sitting.replay(day, it).worth()) == model.best
  }
}

test "after any run of moves, the page shows an unbroken sitting, and the treaty has the best" {
  set_time_limit(120s)
  compare_with_the_model(each(1, 4, 6), each(1, 2), [:mark_ahead, :run, :yawn, :back, :skip])
}

// Clicks need Chromium, which is slower, so they have runs of their own.
test "in any run of moves, a click changes just the mark in its own beat, and no yawn" {
  set_time_limit(120s)
  compare_with_the_model(each(1, 4, 6), 3, [
    :mark_ahead, :run, :run, :yawn, :back, :click_nearby, :click_nearby, :click_a_mark,
  ])
}
