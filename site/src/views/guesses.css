.guesses { display: grid; gap: clamp(.4rem, 4vh - 1.1rem, 1.25rem) }

.meter { padding: .5rem .75rem .6rem; border: 2px solid transparent; border-radius: .9rem; background: var(--shelf) }
.meter.chosen { border-color: var(--meter) }

header, footer { display: flex; gap: .5rem; align-items: center; justify-content: space-between }
header { align-items: baseline }
h3 { color: var(--meter); font: bold 1.1rem var(--font-heading) }
strong { font-variant-numeric: tabular-nums; line-height: 1 }

.standing { margin-right: auto; color: var(--faint); font-size: .8rem }
.chosen .standing { padding: 0 .5rem; border-radius: 1rem; background: var(--meter); color: var(--cellar); font-weight: bold }

svg { display: block; width: 100%; max-height: 3.5rem; margin-block: .15rem .3rem }
text { fill: var(--faint); font-size: 9px; text-anchor: middle }
.grape { fill: var(--meter) }

.keys { display: flex; gap: 2px; align-items: center }
kbd { display: grid; place-items: center; width: 1.25rem; min-width: 0; height: 1.25rem; padding: 0; border: 0; border-radius: .35rem; background: var(--foot); color: var(--cellar); font: bold .8rem var(--font-heading) }
kbd.foot-heavy { width: 1.6rem; height: 1.6rem; font-size: 1rem }
kbd + kbd.foot-heavy { margin-left: .3rem }

.show-me { flex: none; width: 5.2rem; padding: .25rem 0; border: 1px solid var(--meter); border-radius: 1rem; color: var(--meter); font-size: .85rem; text-align: center }
.show-me:disabled, .show-me[aria-disabled=true] { opacity: .4; cursor: not-allowed }
.show-me:enabled:not([aria-disabled=true]):hover, .show-me.showing { background: var(--meter); color: var(--cellar) }

.confidence { padding: .25rem 0 1.3rem }
.gauge { position: relative; height: .7rem; margin-top: .4rem; border-radius: 1rem; background: var(--edge) }
.level { height: 100%; border-radius: inherit; background: var(--gold); transition: width .25s }
.gauge span { position: absolute; top: 0; padding: .9rem .25rem 0 0; border-right: 1px solid; color: var(--faint); font-size: .72rem; line-height: 1.2 }
.gauge .joined { color: var(--gold) }
