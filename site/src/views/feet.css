.pads { display: grid; grid-template-columns: 1fr 1fr; gap: .75rem; width: min(100%, 36rem); margin-inline: auto }

.pad, .bow {
  display: flex;
  gap: .6em;
  align-items: center;
  justify-content: center;
  touch-action: none;
  -webkit-user-select: none;
  user-select: none;
  -webkit-tap-highlight-color: transparent;
}

.pad {
  height: 3.75rem;
  border-radius: 1rem;
  background: var(--foot);
  box-shadow: 0 5px color-mix(in srgb, var(--foot), black 45%);
  color: var(--cellar);
  font: bold clamp(.95rem, 4.2vw, 1.2rem) var(--font-heading);
  transition: none;
}

.pad.down { translate: 0 5px; box-shadow: none; filter: brightness(1.15) }

kbd { padding: .3rem .7rem; border: 0; border-radius: .5rem; background: var(--cellar); color: var(--cream); font: inherit }

.bow { grid-column: 1 / -1; place-self: center; height: 2.75rem; padding: 0 1rem 0 .6rem; border: 2px solid var(--gold); border-radius: 1.4rem; color: var(--gold); font: bold 1rem var(--font-heading); white-space: nowrap }
.bow kbd { padding: .15rem .55rem; border-radius: 1rem; background: var(--gold); color: var(--cellar) }
.bow[aria-disabled=true] { opacity: .4; cursor: not-allowed }

/* Except on an upright phone, the bow goes between the feet, like its key. */
@media (min-width: 34rem), (orientation: landscape) {
  .pads { grid-template-columns: 1fr auto 1fr; width: min(100%, 46rem) }
  .bow { grid-area: 1 / 2 }
}

@media (pointer: coarse) {
  .pad { height: clamp(3.75rem, 15dvh, 7rem) }
}
