import ./nations { Span }

// Draws each delegate's moods with a letter for each beat: drowsy is "d", stretching is "Y" and
// immune is "-".
fn chart(delegates: List<Delegate>, yawns: [Int], length: Int) -> List<Text> {
  var room = Room(delegates)
  var rows: List<Text> = List.filled(delegates.size, "")
  for beat in 0..length {
    if yawns.has(beat) { room.yawn() }
    for seat, delegate in delegates { rows[seat].add(letter(room.mood(delegate.nation))) }
    room.advance()
  }

  rows
}

table letter(mood: Mood) -> Str {
  :alert      => "."
  :drowsy     => "d"
  :stretching => "Y"
  :immune     => "-"
}

const kipland = Delegate { nation: :kipland, watches: [:clerk] }

test "a yawn follows the lines of sight, with each delegate's own timing" {
  nod = Delegate { nation: :nod, watches: [:delegate(:kipland)] }
  aloof = Delegate { nation: :dozania, watches: [] }
  expect chart([nod, kipland, aloof], [1], 16) == [
    "....dddYYY----..",
    "..dYYY---.......",
    "................",
  ]
}

test "a yawn in the last beat of immunity is wasted, and one a beat later is caught" {
  expect chart([kipland], [0, 7], 14) == [".dYYY---......"]
  expect chart([kipland], [0, 8], 14) == [".dYYY---.dYYY-"]
}

test "a second yawn doesn't restart one that's on its way" {
  expect chart([kipland], [0, 1, 3], 10) == [".dYYY---.."]
}

test "a newspaper hides a yawn, unless it's lowered before the yawn is over" {
  reader = Delegate { nation: :espressia, watches: [:delegate(:kipland)] }
  absorbed = Delegate { ..reader, newspaper: Span { from: 2, to: 5 } }
  skimming = Delegate { ..reader, newspaper: Span { from: 2, to: 4 } }
  expect chart([kipland, absorbed], [0], 10)[1] == ".........."
  expect chart([kipland, skimming], [0], 10)[1] == ".....YY--."
}

test "the order of the seats doesn't change who yawns when" (
  drawn: List<Delegate>,
  yawns: List<u8>,
) {
  delegates = Map.of(drawn, it => (it.nation, it)).values()
  beats = yawns.map(it => Int(it) % 30)
  expect chart(delegates.reversed(), beats, 30).reversed() == chart(delegates, beats, 30)
}

test "nobody yawns unless the clerk does" (delegates: List<Delegate>) {
  expect chart(delegates, [], 12).all(row => row == "............")
}
