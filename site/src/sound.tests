import test_tabs { BrowserTab, css }
import ./playing { begin, day_length, open_game, pencil, play, wait_beats }

// Notes down each sound by what it's like. Notes that are struck are told apart by their tune.
shared type Ear { heard: List<Text> = [], last_strike: F64 = 0.0 }

Ear is Speaker {
  fn yawn(edit self, pitch: F64, _seconds: F64) { @heard.push(voice(pitch.to_int() else 0)) }

  fn strike(edit self, pitches: [F64], after: F64, _ring: F64) {
    @heard.push(match pitches {
      [_, _] => "gavel"
      [a, b, c] if a < b < c and after > @last_strike => "rising"
      [a, b, c] if a > b > c and after > @last_strike => "falling"
      else => "an odd tune, or one that's ahead of the gavel"
    })

    @last_strike = after
  }
}

table voice(pitch: Int) -> Str {
  300  => "clerk"
  208  => "San Siesta"
  238  => "Dozania"
  241  => "Kipland"
  247  => "Upper Duvet"
  else => "a stranger"
}

with test_tabs, Speaker = Ear {}

// Plays the day to its end, and gives a line for each beat in which anything was heard.
fn listen(tab: BrowserTab, yawns: [Int]) -> List<Text> {
  var lines = List<Text>(), noted = 0
  begin(tab)
  for beat in 0..=day_length(tab) {
    if yawns.has(beat) { tab.click("Yawn") }
    heard = Speaker.heard[noted..].join(", ")
    if not heard.is_empty() { lines.push("{beat}: {heard}") }
    noted = Speaker.heard.size
    wait_beats(1)
  }

  lines
}

test "each yawn is heard as it starts, and a useful motion that passes gets the rising tune" {
  expect listen(open_game(is_muted: false), [6, 21]) == [
    "0: gavel",
    "6: clerk",
    "8: Kipland, Dozania",
    "10: Upper Duvet, gavel, rising",
    "11: San Siesta",
    "18: gavel",
    "21: clerk",
    "23: Kipland, Dozania",
    "25: Upper Duvet",
    "26: San Siesta, gavel, rising",
  ]
}

test "a ridiculous motion that passes gets the falling tune, and one that fails gets none" {
  expect listen(open_game(is_muted: false), [3, 14]).filter(it => it.contains("gavel"))
    == ["0: gavel", "10: gavel, rising", "18: gavel, falling", "26: gavel"]
}

test "a yawn that the clerk hasn't the breath or the allowance for makes no sound" {
  expect listen(open_game(is_muted: false), [3, 4, 14, 20]).filter(it => it.contains("clerk"))
    == ["3: clerk", "14: clerk"]
}

test "nothing is heard with the sound off" { expect listen(open_game(), [6, 21]).is_empty() }

test "an amendment gets its tune only if its item passed" {
  set_time_limit(120s)

  // The fourth day has a useful rewording in beat 19, and a ridiculous one in beat 29.
  cases: List<(Int, List<Int>, Int, Text, Text)> = [
    (11, [21], 28, "Passed with 5 arms, but item 1 had failed", "gavel"),
    (4, [15], 19, "Passed with 5 arms, but item 1 had failed", "gavel"),
    (4, [25], 29, "Passed with 5 arms, but item 1 had failed", "gavel"),
    (4, [5, 15], 19, "Passed with 3 arms", "gavel, rising"),
    (4, [5, 25], 29, "Passed with 5 arms", "gavel, falling"),
  ]
  (number, yawns, beat, outcome, struck) = each(cases)
  tab = open_game(day: number)
  tab.click("Turn the sound on")
  play(tab, yawns, until: beat - 1)
  noted = Speaker.heard.size
  wait_beats(2)
  heard = Speaker.heard[noted..].filter(it => it is "gavel" | "rising" | "falling")
  expect tab.texts(css(".outcome")).last() == outcome and heard.join(", ") == struck
}

test "nothing is heard on the way when the clock is wound on or back" {
  tab = open_game(is_muted: false)
  if each(true, false) { pencil(tab, [21]) }
  play(tab, [], until: 6)
  tab.click("Yawn")
  tab.click("Skip")
  wait_beats(2)
  expect tab.texts(css(".agenda .passed .motion")) == ["The war shall be called off"]
  tab.press("b")
  wait_beats(2)
  expect tab.is_visible("Resume") and Speaker.heard == ["gavel", "clerk"]
}
