.layer { fill: var(--meter) }

.shelf > div { display: flex; align-items: center; height: 5.25rem; border-bottom: 6px solid #84491f }
.shelf > p { margin-top: .4rem }
.shelf button { position: relative; align-self: end; width: 10%; padding: 0; transition: translate .15s }
.shelf button:hover { translate: 0 -3px }
.shelf button > svg { display: block; height: 4.5rem; margin-inline: auto }

/* It takes no height from the cellar's heading beside it, so the shelf stays put when a gift comes. */
.open-gift { position: relative; float: right; gap: .4em; min-height: 2rem; margin-block: -.5rem; padding: 0 .9em; border: 0; border-radius: 1rem; background: var(--gold); color: var(--cellar); font: bold .9rem var(--font-heading) }
.open-gift:hover { filter: brightness(1.1) }

/* A kept bottle has a gold seal on its shoulder. */
.kept { position: absolute; inset: 1.2rem 0 auto; display: grid; place-items: center; width: 1.15rem; height: 1.15rem; margin-inline: auto; border-radius: 50%; background: var(--gold); box-shadow: 0 1px 3px #22101fb0; color: #7d1f5c; font-size: .7rem }
.kept :global(svg) { fill: currentColor }

/* A label that's too tall for a small stage can be scrolled. */
.hand { position: absolute; inset: 0; display: grid; grid-auto-rows: max-content; grid-template-columns: minmax(0, 1fr); gap: .5em; align-content: safe end; justify-items: center; padding: .75rem; outline: 0; overflow: hidden auto; scrollbar-width: none; font: clamp(.75rem, 1.6vw, 1.05rem) / 1.35 var(--font-heading) }

.label {
  position: relative;
  display: grid;
  grid-template: "bottle words close" "bottle controls controls" / auto minmax(0, 1fr) auto;
  gap: .6em 1em;
  padding: .9em 1em 1em 1.4em;
  border-radius: .75em;
  outline: 1px solid #b5763b;
  outline-offset: -.4em;
  background: var(--cream);
  box-shadow: 0 .5rem 1.5rem #22101f90;
  color: var(--cellar);
  animation: rise .5s both;
}

.label > svg { grid-area: bottle; align-self: end; height: 10.5em; margin-top: -3.6em; rotate: -7deg }
.label h2 { margin-bottom: .2em; color: #7d1f5c; font-size: 1.55em }
.label small { display: block; color: #6b4a60; font-size: 1em; font-style: italic }
.label [role=alert] { color: #a3202a }
.gift { position: absolute; top: -.8em; display: flex; gap: .35em; align-items: center; padding: .1em .8em; border-radius: 1em; background: var(--gold); box-shadow: 0 1px 4px #22101f60; font-weight: bold }
.broken { grid-template: "words close" / minmax(0, 1fr) auto }
.label.broken [role=alert] { color: inherit }
.close { grid-area: close; align-self: start; padding: .25rem }

footer { grid-area: controls; display: flex; flex-wrap: wrap; gap: .5em .75em; align-items: center }
footer button { gap: .4em; min-height: 2rem; padding: 0 .9em; border-radius: 2em; font: inherit; font-weight: bold }
footer button:not(.primary) { border: 1px solid #7d1f5c; background: none; color: #7d1f5c }
footer button:not(.primary):hover { background: #e583c040 }
footer label { display: flex; gap: .45em; align-items: center; min-height: 2rem; color: inherit; font: inherit; font-weight: bold }

.address { flex-basis: 100%; white-space: nowrap }
.address input { flex: 1; width: 0; min-height: 2rem; padding-block: 0; font-family: var(--font-sans); font-weight: normal }

@keyframes rise {
  from { opacity: 0; translate: 0 2rem }
}

@media (max-width: 22.4rem) {
  footer button :global(svg) { display: none }
}

@media (prefers-reduced-motion: reduce) {
  .label { animation: none }
}
