// Trouble with storage, which the page shows until it's dismissed or over.
import widgets/toasts
import ./papers/papers
import ./preferences
import ./progress
import ./rules/conference { DayNumber }

// A toast that has a button goes when its caller is stopped, which a save does to each of these.

task warn_if_unreadable {
  run while progress.is_unreadable

  warning = "Your earlier treaty couldn't be read, so the conference starts afresh."
  _ = await toasts.show_with_button(warning, "Very well", kind: :warning, duration: 0s)
}

task warn_if_choice_unsaved {
  run while preferences.is_unsaved
  restart on preferences.pace, preferences.is_muted

  warning = "Your changes couldn't be saved on this device."
  _ = await toasts.show_with_button(warning, "Very well", kind: :warning, duration: 0s)
}

pub action warn_if_unsaved(number: DayNumber) {
  restart if running

  if not progress.is_unsaved { return }
  warning = "Day {number} couldn't be saved on this device. Take the treaty home before you leave."
  if await toasts.show_with_button(warning, "Open the treaty", kind: :error, duration: 0s) {
    papers.open(:treaty)
  }
}
