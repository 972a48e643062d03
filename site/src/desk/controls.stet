// The clerk's one button, and the small ones beside it.
import icons { Icon }
import widgets/shortcuts
import ../game { Phase }
import ../preferences
import ./sketch

pub type Command = press | pause | start_over | back | skip | later | earlier | pencil | hint | mute

pub const commands: List<shortcuts.Command<Command>> = [
  shortcuts.Command { id: Command.press, label: "Begin, yawn or resume", keys: "space" },
  shortcuts.Command { id: Command.pause, label: "Pause", keys: "p" },
  shortcuts.Command { id: Command.start_over, label: "Restart the day", keys: "r" },
  shortcuts.Command { id: Command.back, label: "Go back to the last cue", keys: "b" },
  shortcuts.Command { id: Command.skip, label: "Skip to the next mark", keys: "s" },
  shortcuts.Command { id: Command.later, label: "Sketch a later yawn", keys: "right" },
  shortcuts.Command { id: Command.earlier, label: "Sketch an earlier yawn", keys: "left" },
  shortcuts.Command { id: Command.pencil, label: "Pencil in a mark, or rub it out", keys: "y" },
  shortcuts.Command { id: Command.hint, label: "Show or hide the hint", keys: "h" },
  shortcuts.Command { id: Command.mute, label: "Turn the sound off or on", keys: "m" },
]

// Holding an arrow key keeps the sketch moving. Any other key acts once for each press.
pub fn Command.repeats(self) -> Bool { self is :later | :earlier }

// The browser would let a held Space or Enter press whichever button has the focus.
pub fn ignore_held_press(event: KeyEvent) {
  if event.repeat and (event.key == " " or event.key == "Enter") { event.prevent_default() }
}

pub fn run(command: Command) {
  match command {
    :press => game.press_the_button()
    :pause => game.toggle_pause()
    :start_over => game.start_over()
    :back => game.go_back()
    :skip => game.skip()
    :later => sketch.move_by(1)
    :earlier => sketch.move_by(-1)
    :pencil => sketch.pencil_in()
    :hint => game.toggle_hint()
    :mute => preferences.toggle_sound()
  }
}

table button_label(phase: Phase) -> Str {
  :briefing  => "Begin the sitting"
  :running   => "Yawn"
  :paused    => "Resume"
  :adjourned => "Play again"
}

pub view Controls() {
  <section class="controls" aria-label="Controls">
    <div class="dock"><TheButton/></div>
    <div class="extras">
      <button class="small ghost" disabled={game.phase != :running} on.click={game.toggle_pause()}>
        <Icon name={icons.pause}/>"Pause"
      </button>
      <button class="small ghost" disabled={game.phase == :briefing} on.click={game.start_over()}>
        <Icon name={icons.rotate_ccw}/>"Restart"
      </button>
      <button class="small ghost" aria-pressed={game.shows_hint} on.click={game.toggle_hint()}>
        <Icon name={icons.lightbulb}/>"Hint"
      </button>
      <button
        class="small ghost"
        aria-label="Pace: {preferences.pace.label}"
        data-tip="Change the pace"
        on.click={preferences.change_pace()}
      >
        <Icon name={icons.gauge}/>{preferences.pace.label}
      </button>
    </div>
  </section>
}

// It's never really disabled, since it would then lose the keyboard's focus after every yawn.
view TheButton() {
  live left = game.today.yawns_left()

  <button
    class="the-button"
    autofocus
    class.spent={game.phase == :running and not game.today.can_yawn()}
    on.click={game.click_the_button()}
    on.keydown={ignore_held_press(event)}
  >
    {button_label(game.phase)}
  </button>
  <p class="allowance">
    for yawn in 0..game.today.day.allowance() { <i class.used={yawn >= @left}></i> }
    <span class="yawns-left">"{@left.with_noun("yawn", "yawns")} left"</span>
    <span class="key-hint wide-only">"or press " <kbd>"Space"</kbd></span>
  </p>
}

pub view MuteButton() {
  live label = if preferences.is_muted { "Turn the sound on" } else { "Turn the sound off" }

  <button
    class="ghost icon"
    aria-label={@label}
    data-tip={@label}
    on.click={preferences.toggle_sound()}
  >
    <Icon name={if preferences.is_muted { icons.volume_x } else { icons.volume_2 }}/>
  </button>
}
