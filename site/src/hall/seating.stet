// Where everyone is in the picture of the hall, and the curves that join them.
import ../rules/nations { Delegate, Person }

// site/layout.css has the ratio of these, as --hall-shape.
pub const width = 1000.0
pub const height = 480.0
pub const middle = width / 2.0

pub data Point { x: F64, y: F64 }

pub fn Point.text(self) -> Text { "{@x.to_fixed(1)} {@y.to_fixed(1)}" }

fn Point.toward(self, other: Point, share: F64) -> Point {
  Point { x: @x + (other.x - @x) * share, y: @y + (other.y - @y) * share }
}

// The delegates sit along the far edge of the table, on both sides of the chair.
pub fn seat(index: Int, count: Int) -> Point {
  on_left = count.ceil_div(2)
  offset = if index < on_left {
    -distance_from_chair(on_left - 1 - index, on_left)
  } else {
    distance_from_chair(index - on_left, count - on_left)
  }

  across = offset / 540.0
  Point { x: middle + offset, y: 440.0 - 215.0 * (1.0 - across * across).sqrt() }
}

fn distance_from_chair(place: Int, on_this_side: Int) -> F64 {
  gap = min(430.0 / F64(on_this_side), 175.0)
  62.0 + gap * (F64(place) + 0.5)
}

// People are drawn larger when there's room.
pub table scale(count: Int) -> F64 {
  0..=6 => 1.25
  7..=8 => 1.1
  else  => 0.98
}

// Lines of sight meet just below a delegate's place card, and behind the clerk's head.
pub fn anchor(delegates: [Delegate], person: Person) -> Point {
  :delegate(nation) = person else return Point { x: middle, y: 405.0 }
  index = delegates.find_where(it => it.nation == nation) else panic("that nation has no seat")
  place = seat(index, delegates.size)
  Point { x: place.x, y: place.y + 50.0 }
}

// A quadratic Bézier curve.
pub data Curve { from: Point, control: Point, to: Point }

// The way that a yawn takes from `seen` to `watcher`.
pub fn sightline(delegates: [Delegate], seen: Person, watcher: Person) -> Curve {
  (from, to) = (anchor(delegates, seen), anchor(delegates, watcher))
  beside_clerk = Point { x: from.toward(to, 0.85).x, y: from.y + 10.0 }
  Curve { from, control: if seen == :clerk { beside_clerk } else { bend(from, to) }, to }
}

// A line between two delegates dips to keep clear of the place cards, but one that crosses the hall
// has to pass above the clerk's head.
fn bend(from: Point, to: Point) -> Point {
  halfway = from.toward(to, 0.5)
  dipped = max(from.y, to.y) + 30.0 + (to.x - from.x).abs() * 0.2
  crosses_hall = (from.x < middle) != (to.x < middle)
  above_clerk = 670.0 - halfway.y
  Point { x: halfway.x, y: if crosses_hall { min(dipped, above_clerk) } else { dipped } }
}

pub fn Curve.path(self) -> Text { "M{@from.text()} Q{@control.text()} {@to.text()}" }

pub fn Curve.at(self, share: F64) -> Point {
  @from.toward(@control, share).toward(@control.toward(@to, share), share)
}

// The direction of the curve at that share of its length, in degrees.
pub fn Curve.heading(self, share: F64) -> F64 {
  (behind, ahead) = (@from.toward(@control, share), @control.toward(@to, share))
  (ahead.y - behind.y).atan2(ahead.x - behind.x).to_degrees()
}
