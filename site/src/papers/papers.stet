// The papers that can be opened from the top of the page. The clock stops while one is open.
import icons { Icon }
import widgets/dialog
import ../game
import ./calendar { Calendar }
import ./handbook { Handbook }
import ./parchment { Treaty }

pub table Paper | title: Str {
  days          | "The days so far"
  treaty        | "Your treaty"
  handbook      | "How to play"
}

var shown: Paper? = none

pub fn open(paper: Paper) {
  game.pause()
  @shown = paper
}

pub view PaperButtons() {
  <button class="ghost" on.click={open(:days)}><Icon name={icons.calendar}/>"Days"</button>
  <button class="ghost" on.click={open(:treaty)}><Icon name={icons.scroll_text}/>"Treaty"</button>
  <button
    class="ghost icon"
    aria-label="How to play"
    data-tip="How to play"
    on.click={open(:handbook)}
  >
    <Icon name={icons.circle_question_mark}/>
  </button>
}

pub view OpenPaper() {
  paper = @shown else return

  <dialog.Dialog class="paper" aria-label={paper.title} on.close={@shown = none}>
    <header>
      <h2>{paper.title}</h2>
      <button class="ghost icon" aria-label="Close" on.click={@shown = none}>
        <Icon name={icons.x}/>
      </button>
    </header>
    match paper {
      :days => <Calendar on.choose={@shown = none}/>
      :treaty => <Treaty/>
      :handbook => <Handbook/>
    }
  </dialog.Dialog>
}
