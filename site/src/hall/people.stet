// The people in the hall. Each is drawn with the origin at their waist.
import ../rules/nations { Nation }
import ../rules/room { Mood }
import ./costumes { Headgear }

// `gaze` is from -1, for someone who looks to the left, to 1.
pub view Diplomat(nation: Nation, mood: Mood, gaze: F64, is_reading: Bool) {
  live dress = costumes.colors(nation)
  live raised = if mood == :stretching { nation.arms } else { 0 }

  <g class="person {mood.name}" data-nation={nation.name}>
    <rect x="-33" y="-66" width="66" height="110" rx="18" fill="#7c2f3a"/>
    <g class="torso">
      <Arm nation={nation} is_raised={@raised >= 1}/>
      <g transform="scale(-1 1)"><Arm nation={nation} is_raised={@raised >= 2}/></g>
      <path d="M-29 46V-18Q-29-38 0-38T29-18V46Z" fill={@dress.coat}/>
      <path d="M-21-32 26 14" stroke={@dress.trim} stroke-width="7"/>
      <path d="M-9-37 0-23 9-37Z" fill="#fff"/>
      <circle cx="16" cy="-19" r="3.5" fill="#f0b93f"/>
      <g transform="translate(0 -58)">
        <g class="head">
          <Face skin={@dress.skin} mood={mood} gaze={gaze}/>
          <Headgear nation={nation}/>
        </g>
      </g>
    </g>
    if is_reading { <Newspaper/> } else if mood == :immune { <Teacup/> }
  </g>
}

view Arm(nation: Nation, is_raised: Bool) {
  <g transform="translate(23 -25)">
    <g class="arm" class.raised={is_raised}>
      <path d="M-6-62-12-71Q-10-76-6-71V-79Q0-86 7-79V-62Z" fill={costumes.colors(nation).skin}/>
      <rect x="-7" y="-62" width="14" height="68" rx="6" fill={costumes.colors(nation).coat}/>
      <rect x="-8" y="-64" width="16" height="6" rx="2" fill="#fff"/>
    </g>
  </g>
}

view Face(skin: Literal, mood: Mood, gaze: F64 = 0.0) {
  <circle r="23" fill={skin}/>
  <path class="cheeks" d="M-15 8h.1M15 8h.1"/>
  match mood {
    :alert => {
      <Eyes gaze={gaze}/>
      <path d="M-4 14h8"/>
    }
    :drowsy => {
      <Eyes gaze={gaze}/>
      <path d="M-15-2a6 6.5 0 0 1 12 0ZM3-2a6 6.5 0 0 1 12 0Z" fill={skin}/>
      <path d="M-8 15q2-3 4 0t4 0 4 0 4 0" fill="none"/>
    }
    :stretching => {
      <path d="M-15-8-6-5-15-2M15-8 6-5 15-2" fill="none"/>
      <g class="gape">
        <ellipse cy="13" rx="9" ry="11.5" fill="#4a1622"/>
        <ellipse cy="19" rx="5.5" ry="4" fill="#e9788a" stroke="none"/>
      </g>
    }
    :immune => <path d="M-14-1q5-6 10 0M4-1q5-6 10 0M-6 13q6 5 12 0" fill="none"/>
  }
}

view Eyes(gaze: F64) {
  for x in [-9.0, 9.0] key x.to_fixed(0) {
    <circle cx={x} cy="-2" r="6" fill="#fff" stroke-width="1"/>
    <circle cx={x + gaze * 2.8} cy="-1" r="2.6" fill="#2c2233" stroke="none"/>
  }
}

view Newspaper() {
  <g class="newspaper prop">
    <path d="M-36-72 0-67 36-72V-14L0-9-36-14Z" fill="#f3efe4"/>
    <path d="M0-67V-9" stroke-width="1"/>
    <text x="-18" y="-55">"NEWS"</text>
    <path
      d="M-31-48l26 3M-31-41l26 3M-31-34l26 3M-31-27l26 3M5-31l26-3M5-24l26-3"
      stroke="#9a948c"
    />
    <path d="M6-60 30-63V-42L6-39Z" fill="#b9b2a6" stroke="none"/>
  </g>
}

view Teacup() {
  <g class="prop">
    <path d="M8-29C19-31 17-19 6-21" fill="none" stroke="#bfe3f5" stroke-width="3"/>
    <ellipse cy="-15" rx="15" ry="3" fill="#bfe3f5"/>
    <path d="M-10-32h20C10-11-10-11-10-32Z" fill="#bfe3f5"/>
  </g>
}

pub table Pose | face: Mood {
  writing      | :alert
  yawning      | :stretching
  recovering   | :immune
}

pub view Clerk(pose: Pose) {
  <g class="person clerk {pose.name}">
    <path d="M-26 10V-18Q-26-38 0-38T26-18V10Z" fill="#f4ecd8"/>
    <path d="M-17 10V-35L0-18 17-35V10Z" fill="#c9972f"/>
    <path d="M-8-35 8-27V-35L-8-27Z" fill="#c42f47"/>
    <g transform="translate(0 -58)">
      <g class="head">
        <Face skin="#e9b68c" mood={pose.face}/>
        <path
          d="M-23-3C-30-26-8-30 0-28L5-36 7-27C22-28 27-14 23-3Q16-17 8-16-10-9-19-13Z"
          fill="#6b3f26"
        />
        if pose == :yawning { <ellipse cx="12" cy="19" rx="7" ry="9" fill="#e9b68c"/> }
      </g>
    </g>
    <path d="M-62-12H62L72 20H-72Z" fill="#9a6238"/>
    <path d="M-56-6v-16h26v16ZM-56-11h26M-56-16h26" fill="#fffaf0" stroke-width="1"/>
    <path d="M45-14Q46-38 60-44 60-26 45-14Z" fill="#fff" stroke-width="1"/>
    <rect x="39" y="-15" width="12" height="10" rx="3" fill="#2c2233"/>
    <rect x="-21" y="-9" width="42" height="16" rx="3" fill="#f0b93f"/>
    <text y="3">"YOU"</text>
  </g>
}

// The gavel is drawn afresh for each vote, which plays its animation again.
pub view Chair(votes_called: Int) {
  <g class="person">
    <path d="M-38 0V-78Q0-112 38-78V0Z" fill="#7c2f3a"/>
    <path d="M-32 4V-16Q-32-38 0-38T32-16V4Z" fill="#33303d"/>
    <path d="M-7-36-9-16H9L7-36Z" fill="#fff"/>
    <g transform="translate(0 -56)">
      <g class="peering">
        <path d="M-19-14C-38-18-36 10-21 9ZM19-14C38-18 36 10 21 9Z" fill="#fff"/>
        <circle r="23" fill="#f3c9b0"/>
        <circle cx="-11" cy="-3" r="10" fill="#dff1f7" stroke-width="3"/>
        <circle cx="11" cy="-3" r="10" fill="#dff1f7" stroke-width="3"/>
        <path d="M-14-3h6M8-3h6"/>
        <path d="M-15 19Q-12 6 0 8 12 6 15 19 6 17 0 14-6 17-15 19Z" fill="#fff"/>
      </g>
    </g>
    <g transform="translate(27 -10)">
      <g class="gavel" class.banged={votes_called > 0} key={votes_called}>
        <rect x="-2" y="-34" width="5" height="36" fill="#c58a4e"/>
        <rect x="-12" y="-43" width="25" height="13" rx="3" fill="#c58a4e"/>
        <circle r="7" fill="#f3c9b0"/>
      </g>
    </g>
    <path d="M-48 2H48L44 62H-44Z" fill="#82502f"/>
    <rect x="-54" y="-4" width="108" height="10" rx="3" fill="#9a6238"/>
    <circle cy="33" r="18" fill="#f0b93f"/>
    <path d="M-18 33h36M0 15C-13 24-13 42 0 51 13 42 13 24 0 15" fill="none" stroke-width="1.2"/>
  </g>
}
