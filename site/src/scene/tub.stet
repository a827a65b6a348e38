// The vat is drawn in two halves, so that people can stand between them.
import math { pi }
import random

data Grape { x: F64, y: F64, hue: Int, lightness: Int }

const heap = scatter_grapes()

// Grapes that are nearer than this are drawn over the treaders' toes.
const foreground = 412.0

// They lie in a sunflower's spiral, which covers an ellipse evenly.
fn scatter_grapes() -> List<Grape> {
  count = 190
  var rng = random.new(3), grapes = List<Grape>()
  for i in 0..count {
    (reach, angle) = ((F64(i) / F64(count)).sqrt(), F64(i) * pi * (3.0 - 5.0.sqrt()))
    (x, y) = (500.0 + 246.0 * reach * angle.cos(), 392.0 + 36.0 * reach * angle.sin())
    grapes.push(Grape { x, y, hue: 275 + rng.below(50), lightness: 24 + rng.below(14) })
  }

  grapes.sorted_by(grape => grape.y)
}

view Grapes(are_near: Bool) {
  for i, grape in heap key i {
    if (grape.y >= foreground) != are_near { continue }
    <circle cx={grape.x} cy={grape.y} r="10" fill="hsl({grape.hue} 52% {grape.lightness}%)"/>
    <circle cx={grape.x - 3.0} cy={grape.y - 4.0} r="2.2" fill="#ffffff50"/>
  }
}

pub view Back() {
  <ellipse cx="500" cy="512" rx="285" ry="42" fill="#2a122840"/>
  <ellipse cx="500" cy="384" rx="260" ry="48" fill="#54301c" stroke="#c98f52" stroke-width="10"/>
  <ellipse cx="500" cy="394" rx="250" ry="39" fill="#3d1238"/>
  <Grapes are_near={false}/>
}

// The longer the dance goes on, the further the juice runs down the staves.
pub view Front(stomp_count: Int) {
  soak = F64(stomp_count) / F64(stomp_count + 40)

  <Grapes are_near={true}/>
  <path d="M238 384a262 48 0 0 0 524 0l-16 112a246 46 0 0 1-492 0z" fill="url(#oak)"/>
  <g fill="none">
    for stave in 1..16 {
      (across, down) = ((pi * F64(stave) / 16.0).cos(), (pi * F64(stave) / 16.0).sin())
      <path
        d="M{500.0 + 262.0 * across} {384.0 + 48.0 * down}l{-16.0 * across} 110"
        stroke="#4a271466"
        stroke-width="2"
      />
    }
    <path
      d="M244 414a256 47 0 0 0 512 0M253 474a247 46 0 0 0 494 0"
      stroke="#40323c"
      stroke-width="10"
    />
    for run in 2..14 {
      angle = pi * (F64(run) + 0.3 * F64(run % 3)) / 16.0
      length = soak * F64(25 + run * 37 % 70)
      <path
        d="M{500.0 + 260.0 * angle.cos()} {384.0 + 48.0 * angle.sin()}v{length}"
        stroke="#7d1f5c"
        stroke-width={6 + run % 4}
      />
    }
    <path d="M240 384a260 48 0 0 0 520 0" stroke="#dba565" stroke-width="12"/>
  </g>
  <linearGradient id="oak">
    <stop offset="0" stop-color="#6e3d1f"/>
    <stop offset=".6" stop-color="#b5763b"/>
    <stop offset="1" stop-color="#84491f"/>
  </linearGradient>
}
