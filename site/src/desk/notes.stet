// The clerk's notes: a chart of who stretches when, with a plan and a sketch of one more yawn.
import ../game
import ../rules/nations { Delegate, Nation }
import ../rules/plan { Standing }
import ../rules/room { Bout }
import ../rules/sitting { Sitting }
import ../rules/votes { Vote }
import ../wording
import ./habits { Name, TappedHabits }
import ./pointers
import ./sketch

live day = game.today.day

fn percent(beats: F64) -> F64 { 100.0 * beats / F64(@day.length()) }

pub view Notes() {
  <section
    class="notes sheet-of-paper"
    class.has-plan={game.has_mark_to_come}
    aria-label="Your notes"
  >
    <div class="labels">
      <h2 class="eyebrow heading">"Your notes"</h2>
      <div class="lane own">"You"</div>
      for delegate in @day.delegates { <Name class="lane" nation={delegate.nation}/> }
      <div class="tally">"Arms / needed"</div>
      if game.has_mark_to_come { <div class="tally as-planned">"As planned"</div> }
      <div class="tally sketched">
        if sketch.beat == game.today.room.beat { "If you yawn now" } else { "If you yawn there" }
      </div>
    </div>
    <pointers.Timeline
      class="chart"
      beats={@day.length()}
      on.point={sketch.move_to(value)}
      on.mouse_click={sketch.pencil_at(value)}
      on.mouse_leave={sketch.return_to_now()}
    >
      <div class="heading"><VoteColumns/></div>
      <ClerksLane/>
      for delegate in @day.delegates { <Lane delegate={delegate}/> }
      <div class="tally expected"><Tallies votes={game.course.votes()}/></div>
      if game.has_mark_to_come {
        <div class="tally as-planned">
          <Tallies votes={game.plan.ending.votes()[game.called.size..]}/>
        </div>
      }
      <div class="tally sketched">
        if sketch.ending is some(ending) { <Tallies votes={ending.votes()[game.called.size..]}/> }
      </div>
      <div class="playhead" style.width="{percent(game.time)}%"></div>
    </pointers.Timeline>
    <Legend/>
  </section>
  <TappedHabits/>
}

view VoteColumns() {
  for index, item in @day.agenda {
    <div
      class="vote {wording.tone(item.motion.phrase.worth)}"
      style.left="{percent(F64(item.beat))}%"
      style.width="{percent(1.0)}%"
    >
      <span class="item-number">"{index + 1}"</span>
    </div>
  }
}

// In a lane's drawing, a beat is one unit wide and the lane is one unit high.
view Bar(from: Int, to: Int, thickness: F64, ...rect) {
  <rect x={from} width={to - from} y={0.5 - thickness / 2.0} height={thickness} .../>
}

view ClerksLane() {
  <div class="lane own">
    <svg viewBox="0 0 {@day.length()} 1" preserveAspectRatio="none" aria-hidden="true">
      for beat in game.today.room.yawns {
        <Bar class="yawn" from={beat} to={beat + 1} thickness={0.7}/>
      }
      if sketch.ending is not none {
        <Bar class="sketch" from={sketch.beat} to={sketch.beat + 1} thickness={0.7}/>
      } else if game.can_pencil {
        <Bar class="cursor" from={sketch.beat} to={sketch.beat + 1} thickness={1.0}/>
      }
    </svg>
    for beat in game.plan.marks { <Mark beat={beat} standing={game.plan.standing(beat)}/> }
    if game.shows_hint {
      for beat in @day.solution {
        <span
          class="hint"
          style.left="{percent(F64(beat) + 0.5)}%"
          role="img"
          aria-label="Yawn in beat {beat}"
        >
          "▼"
        </span>
      }
    }
  </div>
}

table remark(standing: Standing) -> Str {
  :to_come     => "to come"
  :crossed_out => "crossed out"
  :used        => "used"
  :missed      => "missed"
}

// A mark's beat is written after it, or before it if the next mark or the day's end is in the way.
view Mark(beat: Int, standing: Standing) {
  live next = game.plan.marks.first_where(mark => mark > beat) else @day.length()

  <span
    class="mark {standing.name}"
    class.crowded={@next - beat <= 3}
    style.left="{percent(F64(beat))}%"
    style.width="{percent(1.0)}%"
    role="img"
    aria-label="Mark in beat {beat}, {remark(standing)}"
  >
    <b>"{beat}"</b>
  </span>
}

fn bouts_of(nation: Nation, ending: Sitting) -> List<Bout> {
  ending.room.bouts.filter(bout => bout.nation == nation)
}

fn has_stretch(bouts: [Bout], bout: Bout) -> Bool { bouts.any(it => it.starts == bout.starts) }

// The plan is drawn over what's expected, and the sketch over the plan. Each adds the stretches
// that are new, and fades those that it would prevent.
view Lane(delegate: Delegate) {
  live nation = delegate.nation
  live expected = bouts_of(@nation, game.course)
  live planned = bouts_of(@nation, game.plan.ending)
  live sketched = bouts_of(@nation, sketch.ending else game.plan.ending)
  live thickness = 0.4 * F64(@nation.arms)

  <div class="lane" data-nation={@nation.name}>
    <svg viewBox="0 0 {@day.length()} 1" preserveAspectRatio="none" aria-hidden="true">
      if delegate.newspaper is some(span) {
        <Bar class="reading" from={span.from} to={span.to} thickness={0.9}/>
      }
      for bout in @expected key bout.caught {
        <g class.preempted={not has_stretch(@planned, bout) or not has_stretch(@sketched, bout)}>
          <Bar class="delay" from={bout.caught} to={bout.starts} thickness={0.08}/>
          <Bar class="immunity" from={bout.ends} to={bout.recovers} thickness={0.22}/>
          <Bar class="stretch" from={bout.starts} to={bout.ends} thickness={@thickness}/>
        </g>
      }
      for bout in @planned key bout.caught {
        if has_stretch(@expected, bout) { continue }
        <g class.preempted={not has_stretch(@sketched, bout)}>
          <Bar class="planned" from={bout.starts} to={bout.ends} thickness={@thickness}/>
        </g>
      }
      for bout in @sketched key bout.caught {
        if has_stretch(@planned, bout) { continue }
        <Bar class="sketch" from={bout.starts} to={bout.ends} thickness={@thickness}/>
      }
    </svg>
    for item in @day.agenda {
      if item.seconders.has(@nation) {
        <i class="seconder" style.left="{percent(F64(item.beat) + 0.5)}%"></i>
      }
    }
  </div>
}

// Each count has a place of its own, which reaches halfway to its neighbors or to the chart's edge.
view Tallies(votes: [Vote]) {
  live middles = votes.map(vote => F64(vote.item.beat) + 0.5)

  for index, vote in votes key vote.item.beat {
    middle = @middles[index]
    before = if index == 0 { middle } else { (middle - @middles[index - 1]) / 2.0 }
    after =
      @middles.get(index + 1).map(next => (next - middle) / 2.0) else (F64(@day.length()) - middle)
    <span class="place" style.--before={before} style.--after={after}>
      <span
        class="count {wording.tone(vote.item.motion.phrase.worth)}"
        class.passes={vote.is_passed}
      >
        "{vote.arms}/{vote.item.needs}"
      </span>
    </span>
  }
}

view Legend() {
  <p class="legend">
    <span><i class="delay"></i>"Caught it"</span>
    <span><i class="stretch"></i>"Arm up (thick for two)"</span>
    <span><i class="immunity"></i>"Immune"</span>
    <span><i class="planned"></i>"Planned"</span>
    <span><i class="sketch"></i>"If you yawn"</span>
    if @day.delegates.any(it => it.newspaper is not none) {
      <span><i class="reading"></i>"Reading"</span>
    }
    if @day.agenda.any(it => not it.seconders.is_empty()) {
      <span><i class="seconder"></i>"Must second"</span>
    }
  </p>
}
