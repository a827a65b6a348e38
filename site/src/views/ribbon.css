.ribbon { display: flex; gap: .5rem; align-items: center; padding-inline: .9rem .5rem; border-radius: .9rem; background: var(--shelf) }
.lanes { display: grid; color: var(--faint); font-size: .8rem; line-height: 30px }

/* A narrow screen shows fewer seconds, so that the beats have room. */
.window { display: flex; flex: 1; justify-content: end; overflow: hidden; mask-image: linear-gradient(to right, transparent, black 12%) }
svg { flex: none; width: max(100%, 26rem); max-width: none; height: 60px }
line { stroke: var(--meter); stroke-width: 1.5 }
.rule { stroke: var(--edge) }
.hold { stroke-width: 5; stroke-linecap: round; opacity: .7 }
circle { fill: var(--foot) }
text { fill: var(--meter); font: 14px var(--font-heading); text-anchor: middle }
.downbeat text { font-size: 18px; font-weight: bold }

.tempo { display: grid; min-width: 4rem; text-align: center }
strong { font: bold 1.5rem / 1 var(--font-heading) }
