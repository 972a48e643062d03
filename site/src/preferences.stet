// The player's choices, which the browser keeps.
import json { Json }
import storage

pub table Pace | label: Str | beat_ms: F64 {
  stately      | "Stately"  | 1300.0
  steady       | "Steady"   | 750.0
  brisk        | "Brisk"    | 350.0
}

data Preferences { pace: Pace = :steady }
Preferences is Json

live saved = storage.slot("preferences", Preferences {})

pub live pace = @saved.value.pace

pub fn change_pace() {
  @saved.change(it => it.pace = Pace.all[(Int(it.pace) + 1) % Pace.all.size])
}
