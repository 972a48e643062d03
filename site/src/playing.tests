// Steps that the page tests share.
import test_tabs { BrowserTab, css, open_blank_tab, wait }
import ./rules/conference

// A window's width and height. A phone has a touch screen, which gets larger buttons.
pub type Screen = phone(Int, Int) | desktop(Int, Int)

pub fn Screen.size(self) -> (Int, Int) {
  match self {
    :phone(width, height) | :desktop(width, height) => (width, height)
  }
}

pub type Device = mouse | keyboard | finger

// A day's number, and the beats of its yawns.
pub type Attempt = (Int, List<Int>)

// Opens the page in a new tab, which shares its storage with the test's other tabs.
// - It opens on `day`, or else on the day after the last attempt in `after`. The earlier days that
//   `after` doesn't name were sat without a yawn. On day 1 no diary is stored.
// - `stored` has keys and texts to put in storage as they are, such as a diary that's damaged.
// - The sound is off unless `is_muted` is false, which lets a test stay in the simulated browser.
pub fn open_game(
  day: Int? = none,
  after: [Attempt] = [],
  screen: Screen? = none,
  stored: [(Str, Str)] = [],
  is_muted: Bool = true,
) -> BrowserTab {
  tab = open_blank_tab()
  if screen is some(window) {
    (width, height) = window.size()
    if window is :phone(_, _) { tab.add_touch_screen() }
    tab.resize(width, height)
  }

  // Every frame has to be run, so few of them make a wait quick.
  tab.set_frame_rate(8)
  if is_muted { tab.store(:local, "preferences", `{"is_muted":true}`) }
  number = day else (1 + (after.map(it => it.0).max() else 0))
  if number > 1 { store_diary(tab, number, after) }
  for (key, text) in stored { tab.store(:local, key, text) }
  tab.visit("/")
  tab
}

// Comes back on that day, in the same tab. The new address makes it a fresh visit, where a reload
// would go back to the old scroll position.
pub fn revisit(tab: BrowserTab, day: Int) {
  store_diary(tab, day, [])
  tab.visit(if tab.address() == "/" { "/?again" } else { "/" })
}

// Saves are written out by hand, so that the tests notice if the page's format changes.
fn json_list(beats: [Int]) -> Text { "[{beats.map(it => "{it}").join(",")}]" }

fn store_diary(tab: BrowserTab, next_day: Int, attempts: [Attempt]) {
  var days = List.filled(next_day - 1, json_list([]))
  for (day, yawns) in attempts { days[day - 1] = json_list(yawns) }
  tab.store(:local, "diary", `{"best_yawns":[` + days.join(",") + "]}")
}

// Leaves these as the only marks, without pressing anything.
pub fn store_marks(tab: BrowserTab, day: Int, beats: [Int]) {
  tab.store(:local, "marks", `{"by_day":[[` + "{day},{json_list(beats)}]]}")
}

// This waits out the hush, and leaves the clock in the middle of a beat, well clear of its edges.
pub fn settle() { wait(750ms) }

pub fn begin(tab: BrowserTab) {
  tab.click("Begin the sitting")
  settle()
}

pub fn wait_beats(beats: Int) { wait(750ms * beats) }

// The beat in which the day that's shown is adjourned.
pub fn day_length(tab: BrowserTab) -> Int {
  heading = tab.texts(css(".agenda .eyebrow"))[0]
  number = heading.strip_prefix("Agenda for day ")?.to_int() else panic("no day is shown")
  conference.day(number).length()
}

// Begins the day, and yawns in each of these beats. It goes on to the beat `until`, or else to the
// adjournment.
pub fn play(tab: BrowserTab, yawns: [Int], until: Int? = none) {
  begin(tab)
  for beat in 0..(until else day_length(tab)) {
    if yawns.has(beat) { tab.click("Yawn") }
    wait_beats(1)
  }
}

// Starts the clock, and yawns when it comes to that beat.
pub fn yawn_in(tab: BrowserTab, beat: Int) {
  beats = beat - sketch_beat(tab)
  tab.click(css(".the-button"))
  settle()
  wait_beats(beats)
  tab.click("Yawn")
}

pub fn is_in_recess(tab: BrowserTab, beat: Int) -> Bool {
  tab.is_visible("A short recess. Nobody move.") and sketch_beat(tab) == beat
}

// The treaty's articles. Reading them pauses a sitting.
pub fn read_treaty(tab: BrowserTab) -> List<Text> {
  tab.click("Treaty")
  articles = tab.texts(css(".parchment ol li"))
  tab.click("Close")
  articles
}

// Walks the sketch to each of these beats with the arrow keys, and presses Y there.
pub fn pencil(tab: BrowserTab, beats: [Int]) {
  for beat in beats {
    move_sketch(tab, beat)
    tab.press("y")
  }
}

pub fn move_sketch(tab: BrowserTab, beat: Int) {
  steps = beat - sketch_beat(tab)
  for _ in 0..steps.abs() {
    tab.press(if steps > 0 { "right" } else { "left" })
  }
}

// Until it's moved, the sketch is in the present beat.
pub fn sketch_beat(tab: BrowserTab) -> Int {
  tab.texts(css(".sketch-beat"))[0].to_int() else panic("the sketch has no beat")
}

// The beats that are written on the marks, or just on those of one kind, such as ".missed".
pub fn marks_shown(tab: BrowserTab, kind: Str = "") -> Text {
  tab.texts(css(".own .mark{kind}")).join(" ")
}

pub fn choose_day(tab: BrowserTab, number: Int) {
  tab.click("Days")
  tab.click(css("[aria-label^='Play day {number},']"))
}

pub fn change_pace(tab: BrowserTab, times: Int) {
  for _ in 0..times { tab.click(css("[aria-label^=Pace]")) }
}

// A bar's first beat and its length.
pub fn bar(tab: BrowserTab, selector: Str) -> Text {
  "{tab.attribute(css(selector), "x") else "?"} for {tab.attribute(css(selector), "width") else "?"}"
}

// A row of the notes' counts: "expected", "as-planned" or "sketched".
pub fn counts(tab: BrowserTab, row: Str) -> Text { tab.texts(css(".{row} .count")).join(" ") }

pub fn plan_worth(tab: BrowserTab) -> Text? { tab.texts(css(".plan-worth")).first() }

// Moves the mouse to the middle of that beat on the chart.
pub fn point_at_beat(tab: BrowserTab, beat: Int) {
  width = tab.bounding_box(css(".chart")).width
  tab.point_at(css(".chart"), width * (F64(beat) + 0.5) / F64(day_length(tab)), 30.0)
}

pub fn click_beat(tab: BrowserTab, beat: Int) {
  point_at_beat(tab, beat)
  tab.pointer_down()
  tab.pointer_up()
}

// The words of two notices, and a diary that brings on the first.
pub const afresh = "Your earlier treaty couldn't be read, so the conference starts afresh."
pub const unsaved_choice = "Your changes couldn't be saved on this device."
pub const cut_short = `{"best_yawns":[[6,21],[4,2`
