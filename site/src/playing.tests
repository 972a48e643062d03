// Steps that the page tests share.
import test_tabs { BrowserTab, css, open_blank_tab, open_tab, wait }

// The sound is off, which lets a test stay in the simulated browser.
pub fn open_game() -> BrowserTab {
  tab = open_tab("/")
  tab.set_frame_rate(8)
  tab.store(:local, "preferences", `{"is_muted":true}`)
  tab
}

// A touch screen gets larger buttons.
pub fn open_phone(width: Int, height: Int) -> BrowserTab {
  tab = open_blank_tab()
  tab.add_touch_screen()
  tab.resize(width, height)
  tab.store(:local, "preferences", `{"is_muted":true}`)
  tab.visit("/")
  tab
}

// Opens the page for someone who has finished some days. `best_yawns` is a list of lists, in JSON.
pub fn open_game_after(best_yawns: Str) -> BrowserTab {
  tab = open_game()
  tab.store(:local, "diary", `{"best_yawns":` + best_yawns + "}")
  tab.reload()
  tab
}

// A phone has a touch screen, and a desktop window has a mouse.
pub type Screen = phone(Int, Int) | desktop(Int, Int)

pub fn Screen.size(self) -> (Int, Int) {
  match self {
    :phone(width, height) | :desktop(width, height) => (width, height)
  }
}

// A fresh visit on that day, in a window that has its size from the start.
pub fn visit_on(screen: Screen, number: Int) -> BrowserTab {
  (width, height) = screen.size()
  tab = open_blank_tab()
  if screen is :phone(_, _) { tab.add_touch_screen() }
  tab.resize(width, height)
  tab.set_frame_rate(8)
  tab.store(:local, "preferences", `{"is_muted":true}`)
  revisit_on(tab, number)
  tab
}

// The new address makes it a fresh visit, where a reload would go back to the old scroll position.
pub fn revisit_on(tab: BrowserTab, number: Int) {
  tab.store(:local, "diary", `{"best_yawns":[` + List.filled(number - 1, "[]").join(",") + "]}")
  tab.visit(if tab.address() == "/" { "/?again" } else { "/" })
}

// Opens the page on that day, for someone who has sat through the earlier ones without a yawn.
pub fn open_game_on(number: Int) -> BrowserTab {
  open_game_after("[{List.filled(number - 1, "[]").join(",")}]")
}

// This waits out the hush, and leaves the clock in the middle of a beat, well clear of its edges.
pub fn settle() { wait(750ms) }

pub fn begin(tab: BrowserTab) {
  tab.click("Begin the sitting")
  settle()
}

pub fn wait_beats(beats: Int) { wait(750ms * beats) }

// Begins the day, yawns in each of these beats, and goes on until the beat `until`.
pub fn play(tab: BrowserTab, yawns: [Int], until: Int) {
  begin(tab)
  for beat in 0..until {
    if yawns.has(beat) { tab.click("Yawn") }
    wait_beats(1)
  }
}

// The treaty's articles. Reading them pauses a sitting.
pub fn read_treaty(tab: BrowserTab) -> List<Text> {
  tab.click("Treaty")
  articles = tab.texts(css(".parchment ol li"))
  tab.click("Close")
  articles
}

// Walks the sketch to each of these beats with the arrow keys, and presses Y there.
pub fn pencil(tab: BrowserTab, beats: [Int]) {
  for beat in beats {
    sketch(tab, beat)
    tab.press("y")
  }
}

pub fn sketch(tab: BrowserTab, beat: Int) {
  steps = beat - sketch_beat(tab)
  for _ in 0..steps.abs() {
    tab.press(if steps > 0 { "right" } else { "left" })
  }
}

// Until it's moved, the sketch is in the present beat.
pub fn sketch_beat(tab: BrowserTab) -> Int {
  tab.texts(css(".sketch-beat"))[0].to_int() else panic("the sketch has no beat")
}

// The beats that are written on the marks, or just on those of one kind, such as ".missed".
pub fn marks_shown(tab: BrowserTab, kind: Str = "") -> Text {
  tab.texts(css(".own .mark{kind}")).join(" ")
}

pub fn choose_day(tab: BrowserTab, number: Int) {
  tab.click("Days")
  tab.click(css("[aria-label^='Play day {number},']"))
}

// A row of the notes' counts: "expected", "as-planned" or "sketched".
pub fn counts(tab: BrowserTab, row: Str) -> Text { tab.texts(css(".{row} .count")).join(" ") }

pub fn plan_worth(tab: BrowserTab) -> Text? { tab.texts(css(".plan-worth")).first() }

// Moves the mouse to the middle of that beat on the chart of a day that's `length` beats long.
pub fn point_at_beat(tab: BrowserTab, beat: Int, length: Int) {
  width = tab.bounding_box(css(".chart")).width
  tab.point_at(css(".chart"), width * (F64(beat) + 0.5) / F64(length), 30.0)
}

pub fn click_beat(tab: BrowserTab, beat: Int, length: Int) {
  point_at_beat(tab, beat, length)
  tab.pointer_down()
  tab.pointer_up()
}
