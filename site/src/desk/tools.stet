// The buttons under the notes, which pencil in a plan and wind the clock.
import icons { Icon }
import ../game
import ../rules/plan { Refusal }
import ../wording
import ./sketch

table excuse(refusal: Refusal) -> Str {
  :no_yawns_left => "No yawns left to pencil in."
  :too_close     => "Too close to another yawn."
}

pub view Tools() {
  live best = game.today.day.best_worth()

  <section class="tools" aria-label="Your plan">
    <div class="pencil">
      <Nudge beats={-1} label="Sketch a beat earlier"><Icon name={icons.chevron_left}/></Nudge>
      <span class="sketch-beat" role="img" aria-label="The sketch is in beat {sketch.beat}">
        "{sketch.beat}"
      </span>
      <Nudge beats={1} label="Sketch a beat later"><Icon name={icons.chevron_right}/></Nudge>
      <button
        class="small ghost"
        disabled={not game.can_pencil}
        aria-pressed={game.can_pencil and game.plan.marks.has(sketch.beat)}
        on.click={sketch.pencil_in()}
      >
        <span class="picture"><Icon name={icons.pencil}/></span>"Pencil in"
      </button>
      <button
        class="small ghost"
        disabled={not game.can_pencil or game.plan.marks.is_empty()}
        on.click={sketch.rub_out_all()}
      >
        <span class="picture"><Icon name={icons.eraser}/></span>"Rub out all"
      </button>
    </div>
    <p class="remarks" role="status">
      if game.has_mark_to_come {
        <b class="plan-worth">
          "The plan is worth {wording.signed(game.plan.ending.worth())} of {@best}"
        </b>
      }
      if sketch.refused is some(refusal) { <span class="refusal">{excuse(refusal)}</span> }
    </p>
    <div class="clock">
      <button class="small ghost" disabled={game.phase == :briefing} on.click={game.go_back()}>
        <span class="picture"><Icon name={icons.skip_back}/></span>"Back"
      </button>
      <button class="small ghost" disabled={game.phase == :adjourned} on.click={game.skip()}>
        <span class="picture"><Icon name={icons.skip_forward}/></span>"Skip"
      </button>
    </div>
  </section>
}

view Nudge(beats: Int, label: Str, children: view()) {
  <button
    class="small ghost icon"
    aria-label={label}
    data-tip={label}
    disabled={not game.can_pencil}
    on.click={sketch.move_by(beats)}
  >
    children()
  </button>
}
