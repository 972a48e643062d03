// The nations at the conference, and how each one's delegate yawns.

// Time is counted in beats, and every stage of a yawn lasts for at least one.
pub type Beats = Int where it >= 1

// A delegate starts to stretch `delay` beats after seeing a yawn, holds up `arms` arms for
// `stretch` beats, and is then immune for `immunity` beats more.
pub table Nation | title: Str     | delay: Beats | stretch: Beats | immunity: Beats | arms: Int {
  dozania        | "Dozania"      | 2            | 4              | 4               | 1
  kipland        | "Kipland"      | 2            | 3              | 3               | 1
  san_siesta     | "San Siesta"   | 3            | 5              | 4               | 1
  upper_duvet    | "Upper Duvet"  | 2            | 4              | 6               | 1
  lower_duvet    | "Lower Duvet"  | 3            | 3              | 6               | 1
  nod            | "Isle of Nod"  | 4            | 3              | 4               | 1
  espressia      | "Espressia"    | 1            | 2              | 2               | 1
  torporia       | "Torporia"     | 5            | 3              | 11              | 1
  pajamas        | "The Pajamas"  | 2            | 2              | 5               | 2
  lethargia      | "Lethargia"    | 6            | 4              | 4               | 2
  hibernatia     | "Hibernatia"   | 4            | 6              | 8               | 2
  drowsylvania   | "Drowsylvania" | 3            | 3              | 16              | 2
}

pub type Person = clerk | delegate(Nation)

// The beats from `from` up to, but not including, `to`.
pub data Span { from: Int, to: Int }

pub fn Span.has(self, beat: Int) -> Bool { @from <= beat < @to }

// A delegate sees only the people that they watch, and sees nobody while behind a newspaper.
pub data Delegate { key nation: Nation, watches: List<Person>, newspaper: Span? = none }

// The claims' own account of seeing, which shares no helper with the code below.
pub spec fn is_in_view(delegate: Delegate, person: Person, beat: Int) -> Bool {
  if delegate.newspaper is some(span) and span.from <= beat < span.to { return false }
  any watched in delegate.watches { watched == person }
}

pub fn Delegate.is_reading(self, beat: Int) -> Bool {
  claim result == (@newspaper is some(span) and span.from <= beat < span.to)

  @newspaper is some(span) and span.has(beat)
}

pub fn Delegate.sees(self, person: Person, beat: Int) -> Bool {
  claim result == is_in_view(self, person, beat)

  @watches.has(person) and not @is_reading(beat)
}
