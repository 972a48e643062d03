// Trouble with the diary, which the page shows until it's dismissed or over.
import widgets/toasts
import ./papers/papers
import ./progress
import ./rules/conference { DayNumber }

// A toast goes when its caller is stopped, so each save takes away the warning about the last.
pub action warn_if_unsaved(number: DayNumber) {
  restart if running

  if not progress.is_unsaved { return }
  warning = "Day {number} couldn't be saved on this device. Take the treaty home before you leave."
  if await toasts.show_with_button(warning, "Open the treaty", kind: :error, duration: 0s) {
    papers.open(:treaty)
  }
}
