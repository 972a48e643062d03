// The Yawns Have It: a one-button game about a junior clerk and a nearsighted chair.
import widgets/shortcuts
import widgets/toasts
import widgets/tooltips
import ./desk/agenda { Agenda }
import ./desk/controls { Controls, MuteButton }
import ./desk/notes { Notes }
import ./desk/tools { Tools }
import ./game
import ./hall/hall { Hall }
import ./papers/minutes { Minutes }
import ./papers/papers { OpenPaper, PaperButtons }
import ./sound { Speaker, WebAudio }

with Speaker = WebAudio {}

view Page() {
  var listener = shortcuts.Listener()

  <div
    class="page light"
    on.keydown={
      if @listener.press(event, controls.commands) is some(command) {
        if command.repeats() or not event.repeat { controls.run(command) }
      }
    }
  >
    <header class="masthead">
      <h1>"The Yawns Have It"</h1>
      <nav><PaperButtons/><MuteButton/></nav>
    </header>
    <main class="conference">
      <Hall/>
      <Notes/>
      <Tools/>
      <div class="side"><Controls/><Agenda/></div>
    </main>
    if game.phase == :adjourned { <Minutes/> }
    <OpenPaper/>
    <toasts.ToastList/>
    <tooltips.Tooltips/>
  </div>
}
