// The player's choices, which the browser keeps.
import json { Json }
import storage

pub table Pace | label: Str | beat_ms: F64 {
  stately      | "Stately"  | 1300.0
  steady       | "Steady"   | 750.0
  brisk        | "Brisk"    | 350.0
}

data Preferences { pace: Pace = :steady, is_muted: Bool = false }
Preferences is Json

// The page reports a save that fails, along with its other notices.
live saved = storage.slot("preferences", Preferences {}, shows_notice: false)

pub live is_unsaved = @saved.has_failed
pub live pace = @saved.value.pace
pub live is_muted = @saved.value.is_muted

pub fn toggle_sound() { @saved.change(it => it.is_muted = not it.is_muted) }

pub fn change_pace() {
  @saved.change(it => it.pace = Pace.all[(Int(it.pace) + 1) % Pace.all.size])
}
