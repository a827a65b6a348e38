.pads { display: grid; grid-template-columns: 1fr 1fr; gap: .75rem; width: min(100%, 36rem); margin-inline: auto }

.pad {
  display: flex;
  gap: .6em;
  align-items: center;
  justify-content: center;
  height: 3.75rem;
  border-radius: 1rem;
  background: var(--foot);
  box-shadow: 0 5px color-mix(in srgb, var(--foot), black 45%);
  color: var(--cellar);
  font: bold clamp(.95rem, 4.2vw, 1.2rem) var(--font-heading);
  touch-action: none;
  -webkit-user-select: none;
  user-select: none;
  -webkit-tap-highlight-color: transparent;
  transition: none;
}

.pad.down { translate: 0 5px; box-shadow: none; filter: brightness(1.15) }

kbd { padding: .3rem .7rem; border: 0; border-radius: .5rem; background: var(--cellar); color: var(--cream); font: inherit }

@media (pointer: coarse) {
  .pad { height: clamp(3.75rem, 15dvh, 7rem) }
}
