// A save holds only the beats of the yawns, so its treaty stays the same only while the days, the
// nations and the rules all do. The answers here were recorded from the first version that was
// finished. If one of them changes, so do the treaties that they've saved: undo the change, or keep
// the old behavior for the old saves. Don't just record a new answer.
import codec
import sha256
import ./conference { DayNumber }
import ./diary { Diary }
import ./nations { Delegate, Nation, Person }
import ./votes { Item }
import ./treaty

fn fingerprint(lines: [Text]) -> Text { codec.hex(sha256.sha256(lines.join("\n"))[..8]) }

fn name(person: Person) -> Text {
  match person {
    :clerk => "the clerk"
    :delegate(nation) => nation.title
  }
}

fn seat_line(delegate: Delegate) -> Text {
  line = "{delegate.nation.title} watches {delegate.watches.map(name).join(" and ")}"
  span = delegate.newspaper else return line
  "{line}, and reads from {span.from} to {span.to}"
}

fn item_line(item: Item) -> Text {
  motion = item.motion
  needs = (["{item.needs}"] + item.seconders.map(it => it.title)).join(" with ")
  "{item.beat}, needs {needs}: {motion.kind.name}, {motion.subject} {motion.phrase.words} "
    + "({motion.phrase.worth})"
}

// All of a day that a saved treaty depends on. Its briefing and the beats of its hint may change.
fn outline(number: DayNumber) -> List<Text> {
  day = conference.day(number)
  heading: List<Text> = ["{day.title}: {day.allowance()} yawns in {day.length()} beats"]
  heading + day.delegates.map(seat_line) + day.agenda.map(item_line)
}

fn fingerprint_of_days(first: DayNumber, last: DayNumber) -> Text {
  fingerprint(List.filled_by(last - first + 1, at => first + at).flat_map(it => outline(it)))
}

test "each nation yawns as it always has" {
  expect Nation.all.map(it => "{it.title} {it.delay} {it.stretch} {it.immunity} {it.arms}") == [
    "Dozania 2 4 4 1", "Kipland 2 3 3 1", "San Siesta 3 5 4 1", "Upper Duvet 2 4 6 1",
    "Lower Duvet 3 3 6 1", "Isle of Nod 4 3 4 1", "Espressia 1 2 2 1", "Torporia 5 3 11 1",
    "The Pajamas 2 2 5 2", "Lethargia 6 4 4 2", "Hibernatia 4 6 8 2", "Drowsylvania 3 3 16 2",
  ]
}

test "the first generated day is as it always was" {
  expect outline(9) == [
    "Any Other Business: 3 yawns in 48 beats",
    "Upper Duvet watches San Siesta",
    "San Siesta watches Lethargia",
    "Lethargia watches the clerk",
    "Drowsylvania watches the clerk, and reads from 30 to 42",
    "Kipland watches Drowsylvania",
    "Lower Duvet watches Drowsylvania",
    "11, needs 3 with Lethargia: clause, Seeds shall be stored for hard times (3)",
    "17, needs 2: rider, Seeds shall be in every nation (2)",
    "21, needs 1: clause, Stolen statues shall be given little hats (-3)",
    "29, needs 3: clause, Glaciers shall be preserved (3)",
    "33, needs 2 with Upper Duvet: clause, Drinking water shall be kept clean (3)",
    "39, needs 1: rider, Drinking water shall be for dukes only (-2)",
    "45, needs 3: clause, Nurses shall be paid in compliments (-3)",
  ]
}

test fingerprint_of_days {
  1, 1                   => "f9e8c5d84eb9565c"
  2, 2                   => "cf4ef7b679c5ed1c"
  3, 3                   => "748a5cd3122efca4"
  4, 4                   => "0a42199ff178df4d"
  5, 5                   => "26647fdaec64fc80"
  6, 6                   => "2d9064c36aaa956b"
  7, 7                   => "ffac09e514e2f239"
  8, 8                   => "5b34b26d8a6064a5"
  9, 50                  => "62c886faa0217317"
  51, 200                => "1ae8f45d2c3fe8c4"
  1000, 1010             => "0dc3574d3b0a476c"
  5000000000, 5000000010 => "76b101af617dc25b"
}

test "a save of 100 days gives the treaty that it always has" {
  set_time_limit(120s)

  // These yawns fall all over the day, so that ridiculous motions pass as well as useful ones.
  best_yawns = List.filled_by(100, at => List.filled_by(3, nth => nth * 14 + at % (11 + nth)))
  articles = Diary { best_yawns }.sittings().flat_map(it => it.articles())
  expect (articles.size, treaty.worth(articles)) == (184, -22)
  expect fingerprint(articles.map(it => it.text())) == "ac551f44191ef0df"
}
