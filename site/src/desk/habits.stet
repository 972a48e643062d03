// A nation's name in the notes, which gives its habits when it's pointed at or tapped.
import widgets/floating
import ../hall/costumes { Flag }
import ../rules/nations { Nation }
import ../wording
import ./pointers

fn describe(nation: Nation) -> Text {
  "Yawns {nation.delay.with_noun("beat", "beats")} after seeing one, raises "
    + "{wording.arms(nation.arms)} for {nation.stretch}, and is then immune for {nation.immunity}."
}

// A tooltip never shows for a finger, so a tap opens the same words until the next press or scroll.
var tapped: Nation? = none

task close_habits {
  run while @tapped is not none

  _ = await Window.wait_for_input(takes_escape: false)
  @tapped = none
}

pub view Name(nation: Nation, ...button) {
  <pointers.Button
    class="plain"
    id="name-{nation.name}"
    data-tip={describe(nation)}
    on.click={@tapped = nation}
    on.mouse_leave={@tapped = none}
    ...
  >
    <Flag nation={nation}/>
    {nation.title}
  </pointers.Button>
}

pub view TappedHabits() {
  nation = @tapped else return

  <floating.Panel
    id="habits"
    anchor={:element("#name-{nation.name}")}
    placement={floating.Placement { side: :right, align: :center }}
  >
    <p role="tooltip">{describe(nation)}</p>
  </floating.Panel>
}
