// The parts of the hall that take no part in the vote.

// `progress` runs from 0 in the morning to 1 at the adjournment, by when the sun has set.
pub view Wall(progress: F64) {
  <rect width="1000" height="480" fill="#e9d5ab"/>
  <rect y="20" width="1000" height="170" fill="#a9dcef"/>
  <rect y="20" width="1000" height="170" fill="#ffa07a" opacity={max(0.0, progress * 3.0 - 2.0)}/>
  <circle
    cx={95.0 + 810.0 * progress}
    cy={115.0 - 200.0 * progress * (1.0 - progress)}
    r="20"
    fill="#fff3c2"
  />
  <path d="M0 190V150Q70 120 140 150T300 140 500 150 700 140 860 150 1000 135V190Z" fill="#7fae94"/>
  <path d="M0 0H1000V200H0Z{window_panes()}" fill="#e9d5ab" fill-rule="evenodd"/>
  for x in window_centers { <WindowFrame x={x}/> }
  <rect y="186" width="1000" height="294" fill="#b98552"/>
  for panel in 0..12 {
    <rect x={panel * 84 + 6} y="204" width="70" height="150" rx="3" fill="#ab7747"/>
  }
  <rect y="180" width="1000" height="10" fill="#8d5c34"/>
  <rect width="1000" height="10" fill="#d3b985"/>
  <path d="M425 0H575V170L500 196 425 170Z" fill="#35527a"/>
  <path d="M434 0V164L500 186 566 164V0" fill="none" stroke="#f0b93f" stroke-width="2"/>
}

const window_centers = [105, 305, 695, 895]

fn window_pane(x: Int) -> Text { "M{x - 45} 168V72a45 45 0 0 1 90 0V168Z" }

fn window_panes() -> Text { window_centers.map(window_pane).join("") }

view WindowFrame(x: Int) {
  <path
    d="{window_pane(x)}M{x} 27V168M{x - 45} 82h90"
    fill="none"
    stroke="#fbf3df"
    stroke-width="5"
  />
  <g transform="translate({x} 0)" fill="#c7a56a">
    <path d="M-62 16H-22Q-28 80-52 112L-44 180H-62Z"/>
    <path d="M62 16H22Q28 80 52 112L44 180H62Z"/>
    <rect x="-68" y="13" width="136" height="5" rx="2.5" fill="#8d5c34"/>
  </g>
}

// The table is a horseshoe, with the clerk on the carpet inside it.
pub view Table() {
  <ellipse cx="500" cy="440" rx="540" ry="215" fill="#3c8064" stroke="#6e4226" stroke-width="8"/>
  <ellipse cx="500" cy="480" rx="470" ry="198" fill="#55321e" stroke="#82502f" stroke-width="7"/>
  <ellipse cx="500" cy="500" rx="466" ry="198" fill="#2f3556"/>
  <ellipse cx="500" cy="505" rx="260" ry="95" fill="#383f66"/>
}
