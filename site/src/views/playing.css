.playing-bottle { position: relative; display: flex; gap: .9em; align-items: center; max-width: 100%; padding: .35em .35em .35em 1.2em; border-radius: 2em; overflow: hidden; isolation: isolate; background: var(--cream); box-shadow: 0 .25rem 1rem #22101f90; color: var(--cellar) }

h2 { overflow: hidden; color: #7d1f5c; font-size: 1.2em; line-height: 1.35; text-overflow: ellipsis; white-space: nowrap }
p { flex: none; font-variant-numeric: tabular-nums }
button { flex: none; min-height: 2rem; padding: 0 1.1em; border-radius: 2em; font: inherit; font-weight: bold }

/* The strip fills with wine as the dance goes by. */
.poured { position: absolute; z-index: -1; inset: 0; transform-origin: left; background: #e583c055 }
