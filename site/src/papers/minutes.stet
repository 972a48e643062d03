// The minutes, which say what came of the day that has just been adjourned.
import widgets/dialog
import widgets/shortcuts
import ../desk/controls
import ../game
import ../progress
import ../rules/rating
import ../wording
import ./papers
import ./stars { Stars }

table verdict(stars: Int) -> Str {
  3    => "A triumph of diplomacy"
  2    => "A workable compromise"
  1    => "A frank exchange of yawns"
  else => "Best not mentioned at home"
}

// The page's keys don't reach into a dialog, and this is the one that works in the minutes too.
const keys = controls.commands.filter(it => it.id == :back)

pub view Minutes() {
  var is_open = true
  var listener = shortcuts.Listener()
  live best = game.today.day.best_worth()
  live earned = rating.stars(game.today.worth(), @best)
  live is_perfect = @earned == 3

  if not @is_open { return }
  <dialog.Dialog
    aria-label="The minutes"
    on.close={@is_open = false}
    on.keydown={
      controls.ignore_held_press(event)
      if @listener.press(event, keys) is some(command) and not event.repeat {
        controls.run(command)
      }
    }
  >
    <div class="minutes">
      <p class="eyebrow">"Day {game.number} is adjourned"</p>
      <h2>{verdict(@earned)}</h2>
      <p class="rating"><Stars count={@earned}/></p>
      <Articles/>
      <p class="total">"Worth {wording.signed(game.today.worth())} of a possible {@best}"</p>
      <KeptAttempt/>
      if progress.is_unsaved {
        <p class="unsaved" role="alert">
          "This day couldn't be saved on this device. Take the treaty home before you leave."
        </p>
      }
      <footer>
        <button on.click={papers.open(:treaty)}>"Read the treaty"</button>
        <button on.click={game.go_back()}>"Back"</button>
        <button
          class.primary={not @is_perfect}
          autofocus={not @is_perfect}
          on.click={game.start_over()}
        >
          "Try again"
        </button>
        <button
          class.primary={@is_perfect}
          autofocus={@is_perfect}
          on.click={game.open_day(game.number + 1)}
        >
          "On to day {game.number + 1}"
        </button>
      </footer>
    </div>
  </dialog.Dialog>
}

// Says so if the treaty has another attempt's articles in place of these.
view KeptAttempt() {
  kept = progress.best_sittings.get(game.number - 1) else return
  worth = wording.signed(kept.worth())

  if kept.worth() > game.today.worth() {
    <p class="total">"The treaty keeps your better attempt, worth {worth}."</p>
  } else if kept.worth() == game.today.worth() and kept.articles() != game.today.articles() {
    <p class="total">"The treaty keeps your earlier attempt, also worth {worth}."</p>
  }
}

view Articles() {
  live articles = game.today.articles()

  if @articles.is_empty() { <p class="nothing">"Nothing was agreed. Nobody noticed."</p> }
  <ol>
    for at, article in @articles key at {
      <li class={wording.tone(article.worth())}>
        <span>{article.text()}</span>
        <b>{wording.signed(article.worth())}</b>
      </li>
    }
  </ol>
}
