// The backdrop. It runs well past the picture's edges, to fill a window of any shape.
import ../rules/ear { Percent }

// Night falls a little further with each neighbor who joins.
pub view Village(players: Int) {
  night = F64(players) / 3.0

  <Sky night={night}/>
  <path
    d="M-1500 300Q-900 170-400 280Q-120 170 160 250T620 245T1100 215T1700 260T2500 240V560H-1500z"
    fill="#a4597e"
  />
  <Houses/>
  <path
    d="M-1500 330Q-600 250-150 320Q150 240 450 320Q800 275 1150 315T2500 300V560H-1500z"
    fill="#7c8445"
  />
  for row in -30..30 {
    <path
      d="M{500 + 44 * row} 336L{500 + 76 * row} 440"
      stroke="#4c6335"
      stroke-width="15"
      stroke-dasharray="1 11"
    />
  }
  for x in [-260, -220, -10, 24, 760, 935, 966, 1180, 1220] {
    <path
      d="M{x} 326c-20-10-14-50 0-{84 + x.abs() % 30}c14 {34 + x.abs() % 30} 20 {74 + x.abs() % 30} 0 {84 + x.abs() % 30}"
      fill="#334a35"
    />
  }
  <path d="M-1500 450Q500 400 2500 450V600H-1500z" fill="#a8734f"/>
  <rect
    class="fading"
    x="-1500"
    y="-900"
    width="4000"
    height="1500"
    fill="#1b0f42"
    style.opacity={0.4 * night}
  />
  <ellipse cx="500" cy="515" rx="470" ry="66" fill="#ffd98a24"/>
}

view Sky(night: F64) {
  <linearGradient id="sunset" gradientUnits="userSpaceOnUse" x1="0" x2="0" y1="-60" y2="290">
    <stop offset="0" stop-color="#4b2f6e"/>
    <stop offset=".45" stop-color="#c25a7c"/>
    <stop offset=".75" stop-color="#f7996b"/>
    <stop offset="1" stop-color="#ffd98a"/>
  </linearGradient>
  <linearGradient id="night" gradientUnits="userSpaceOnUse" x1="0" x2="0" y1="0" y2="290">
    <stop offset="0" stop-color="#231a57"/>
    <stop offset=".6" stop-color="#7a3d8f"/>
    <stop offset="1" stop-color="#ff8f70"/>
  </linearGradient>
  <rect x="-1500" y="-900" width="4000" height="1300" fill="url(#sunset)"/>
  <g class="fading" style.opacity={night}>
    <rect x="-1500" y="-900" width="4000" height="1300" fill="url(#night)"/>
    for star in 0..70 {
      <circle
        cx={star * 271 % 1500 - 250}
        cy={star * star * 37 % 331 - 170}
        r={1.0 + 0.5 * F64(star % 3)}
        fill="white"
      />
    }
  </g>
  <circle
    class="fading"
    cx="845"
    cy="214"
    r="46"
    fill="#fff0b8"
    style.translate="0 {100.0 * night}px"
  />
}

view Houses() {
  for (x, top, width) in [(196, 186, 26), (84, 258, 44), (136, 244, 52), (228, 252, 50)] key x {
    <rect x={x} y={top} width={width} height="130" fill="#f6d9b4"/>
    <path d="M{x - 5} {top}h{width + 10}l-{width / 2 + 5}-{44 - width / 2}z" fill="#a8443a"/>
    <path d="M{x + width / 2} {top + 14}v6" stroke="#c9722f" stroke-width="9"/>
  }
}

const lantern_count = 10

// A lantern lights for each tenth of the band's confidence.
pub view Lanterns(confidence: Percent) {
  <path
    d="M-1900 50q480 130 950 0q480 130 950 0q510 110 1020 0q480 130 950 0"
    fill="none"
    stroke="#2a1228"
    stroke-width="2"
  />
  <radialGradient id="glow">
    <stop offset="0" stop-color="#ffe9a8" stop-opacity=".85"/>
    <stop offset="1" stop-color="#ffb14d" stop-opacity="0"/>
  </radialGradient>
  for i in 0..lantern_count {
    along = F64(i + 1) / F64(lantern_count + 1)
    <g
      class="lantern"
      class.lit={confidence >= 10 * i + 5}
      transform="translate({1020.0 * along} {70.0 + 220.0 * along * (1.0 - along)})"
    >
      <circle class="fading glow" r="44" fill="url(#glow)"/>
      <ellipse rx="13" ry="15" fill="#7c3a62"/>
      <ellipse class="fading glow" rx="13" ry="15" fill="hsl({[46, 14, 32][i % 3]} 100% 70%)"/>
      <ellipse rx="6" ry="15" fill="#ffffff30"/>
      <path d="M0-20v5M-5-15h10M-5 15h10" stroke="#2a1228" stroke-width="3"/>
    </g>
  }
}
