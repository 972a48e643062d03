// The picture of the conference hall.
import ../game
import ../rules/nations { Delegate, Nation, Person }
import ./costumes { FlagCloth }
import ./people { Chair, Clerk, Diplomat, Pose }
import ./scenery
import ./seating
import ./speech { Speech }

live room = game.today.room
live delegates = @room.delegates

pub view Hall() {
  <section class="hall" aria-label="The hall">
    <Speech/>
    <svg viewBox="0 0 {seating.width} {seating.height}" role="img" aria-label={description()}>
      <scenery.Wall progress={game.time / F64(game.today.day.length())}/>
      for index, delegate in @delegates { <Seat index={index} delegate={delegate}/> }
      <scenery.Table/>
      <g transform="translate({seating.middle} 188) scale(1.08)">
        <Chair votes_called={game.called.size}/>
      </g>
      for delegate in @delegates {
        for at, seen in delegate.watches key at { <Sightline seen={seen} watcher={delegate}/> }
      }
      for index, delegate in @delegates { <PlaceCard index={index} nation={delegate.nation}/> }
      <YawnsOnTheirWay/>
      <g transform="translate({seating.middle} 468) scale(1.1)">
        <Clerk pose={clerks_pose()}/>
      </g>
    </svg>
  </section>
}

fn description() -> Text {
  stretching = @delegates.filter(it => @room.mood(it.nation) == :stretching)
  if stretching.is_empty() { return "Nobody is stretching." }
  "Stretching: {stretching.map(it => it.nation.title).join(", ")}."
}

fn clerks_pose() -> Pose {
  if @room.yawns.has(@room.beat) { return :yawning }
  if game.today.is_out_of_breath() { :recovering } else { :writing }
}

view Seat(index: Int, delegate: Delegate) {
  place = seating.seat(index, @delegates.size)
  watched = seating.anchor(@delegates, delegate.watches.first() else Person.clerk)

  <g transform="translate({place.text()}) scale({seating.scale(@delegates.size)})">
    <Diplomat
      nation={delegate.nation}
      mood={@room.mood(delegate.nation)}
      gaze={if watched.x < place.x { -1.0 } else { 1.0 }}
      is_reading={delegate.is_reading(@room.beat)}
    />
  </g>
}

view PlaceCard(index: Int, nation: Nation) {
  place = seating.seat(index, @delegates.size)

  <g
    class="place-card {@room.mood(nation).name}"
    transform="translate({place.text()}) translate(0 34) scale({seating.scale(@delegates.size)})"
  >
    <g transform="translate(-10 -24) scale(0.85)"><FlagCloth nation={nation}/></g>
    <rect x="-42" y="-10" width="84" height="20" rx="3"/>
    <text y="4">{nation.title}</text>
  </g>
}

// The arrow points the way that a yawn would travel.
view Sightline(seen: Person, watcher: Delegate) {
  curve = seating.sightline(@delegates, seen, :delegate(watcher.nation))

  <g class="sightline" class.blocked={not watcher.sees(seen, @room.beat)}>
    <path class="thread" d={curve.path()}/>
    <path
      d="M7 0-6-6-3 0-6 6Z"
      transform="translate({curve.at(0.62).text()}) rotate({curve.heading(0.62)})"
    />
  </g>
}

// A yawn that has been caught drifts along its line of sight, and lands as the arms go up.
view YawnsOnTheirWay() {
  for at, bout in game.course.room.bouts key at {
    if @room.beat < bout.caught or @room.beat >= bout.starts { continue }
    curve = seating.sightline(@delegates, bout.source, :delegate(bout.nation))
    share = (game.time - F64(bout.caught)) / F64(bout.starts - bout.caught)
    <g class="puff" transform="translate({curve.at(share).text()})">
      <circle r="18" opacity="0.3"/>
      <circle r="12"/>
      <path d="M-4-4.5h8l-8 9h8"/>
    </g>
  }
}
