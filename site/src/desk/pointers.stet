// Tells a mouse from a pen or a finger. These views turn the browser's pointer events into the few
// that the notes care about, and know nothing of the game.

// Only a mouse points without touching. A pen can hover too, but it's treated as a finger.
fn is_mouse(event: PointerEvent) -> Bool { not event.touch and not event.pen }

// Both views report only a mouse that leaves, and go by the latest pointer that either has noted.
// The one that leaves can't be asked, since Chromium says that a mouse has left whenever a pen
// does.
var is_latest_a_mouse = false

fn note_pointer(event: PointerEvent) { @is_latest_a_mouse = is_mouse(event) }

// A box whose width is shared equally among `beats` beats.
// - `on.point` gets the beat under a mouse, or under a pen or a finger that's touching. A drag can
//   take that beyond either end.
// - `on.mouse_click` gets the beat in which a mouse is let go, if that's in the box. A tap isn't
//   one.
pub view Timeline(
  beats: Int,
  on.point: Int,
  on.mouse_click: Int,
  on.mouse_leave,
  children: view(),
  ...div,
) {
  var is_touching = false

  // This is kept for the click that follows. A click's own position is rounded, which can put it in
  // another beat, and not every browser's click says whether it came from a mouse.
  var mouse_let_go_in: Int? = none

  fn beat_at(event: PointerEvent) -> Int? { (event.x / event.width * F64(beats)).floor().to_int() }

  fn follow(event: PointerEvent) {
    note_pointer(event)
    if (is_mouse(event) or @is_touching) and beat_at(event) is some(beat) { on.point(beat) }
  }

  fn press(event: PointerEvent) {
    @is_touching = true
    follow(event)
  }

  fn let_go(event: PointerEvent) {
    @is_touching = false
    is_inside = 0.0 <= event.x < event.width and 0.0 <= event.y < event.height
    @mouse_let_go_in = if is_mouse(event) and is_inside { beat_at(event) } else { none }
  }

  <div
    role="presentation"
    on.pointerdown={press(event)}
    on.pointermove={follow(event)}
    on.pointerup={let_go(event)}
    on.pointercancel={@is_touching = false}
    on.click={if @mouse_let_go_in.take() is some(beat) { on.mouse_click(beat) }}
    on.pointerleave={if @is_latest_a_mouse { on.mouse_leave() }}
    ...
  >
    children()
  </div>
}

// A button that says when a mouse leaves it, but not when a pen or a finger lifts.
pub view Button(on.mouse_leave, children: view(), ...button) {
  <button
    on.pointerdown={note_pointer(event)}
    on.pointerleave={if @is_latest_a_mouse { on.mouse_leave() }}
    ...
  >
    children()
  </button>
}
