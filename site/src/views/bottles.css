.layer { fill: var(--meter) }

.shelf > div { display: flex; align-items: center; height: 5.25rem; border-bottom: 6px solid #84491f }
.shelf button { align-self: end; width: 10%; padding: 0; transition: translate .15s }
.shelf button:hover { translate: 0 -3px }
.shelf svg { display: block; height: 4.5rem; margin-inline: auto }

.label {
  position: absolute;
  inset: auto 0 .75rem;
  display: flex;
  gap: 1em;
  align-items: center;
  width: fit-content;
  max-width: calc(100% - 1.5rem);
  margin-inline: auto;
  padding: .9em 1em .9em 1.4em;
  border-radius: .75em;
  outline: 1px solid #b5763b;
  outline-offset: -.4em;
  background: var(--cream);
  box-shadow: 0 .5rem 1.5rem #22101f90;
  color: var(--cellar);
  font: clamp(.75rem, 1.6vw, 1.05rem) / 1.35 var(--font-heading);
  animation: rise .5s both;
}

.label > svg { flex: none; height: 8em; margin-top: -3.6em; rotate: -7deg }
.label h2 { margin-bottom: .2em; color: #7d1f5c; font-size: 1.55em }
.label button { align-self: start; padding: .25rem }

@keyframes rise {
  from { opacity: 0; translate: 0 2rem }
}

@media (prefers-reduced-motion: reduce) {
  .label { animation: none }
}
