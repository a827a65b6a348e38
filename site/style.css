@import "stet/look";

@palette { color: #b0307f }

:root {
  --font-heading: "Iowan Old Style", "Palatino Linotype", Palatino, Georgia, serif;
  --cellar: #22101f;
  --shelf: #321a2e;
  --edge: #55344d;
  --cream: #fff3dc;
  --faint: #cfb3c4;
  --gold: #ffcf66;
  --red-grape: #e583c0;
  --white-grape: #c5dd7c;
}

body { background: var(--cellar) }

.foot-heavy { --foot: var(--red-grape) }
.foot-light { --foot: var(--white-grape) }

.meter-two { --meter: #ffab70 }
.meter-three { --meter: #b9a2ff }
.meter-seven { --meter: #6fd8c8 }

main {
  display: grid;
  grid-template: "stage side" minmax(10rem, 1fr) "controls side" auto / minmax(0, 1fr) 22rem;
  height: 100dvh;
  background: var(--cellar);
  color: var(--cream);
}

h1, h2, h3, p { margin: 0 }
h2 { font: italic bold 1.3rem / 1.1 var(--font-heading) }
.hint { color: var(--faint); font-size: .8rem; line-height: 1.3 }

aside { grid-area: side; display: grid; gap: .75rem; align-content: space-between; padding: 1rem; border-left: 1px solid var(--edge); overflow-y: auto }

.stage { grid-area: stage; position: relative; overflow: hidden }

h1 {
  position: absolute;
  inset: .9rem 1rem auto;
  font: italic bold clamp(1.4rem, min(3.4vw, 5.5vh), 3.25rem) / 1.1 var(--font-heading);
  text-align: center;
  text-shadow: 0 2px 10px #22101f90;
}

.notice { position: absolute; inset: auto 0 .6rem; width: fit-content; margin-inline: auto; padding: .2rem .9rem; border-radius: 1rem; background: var(--cream); color: var(--cellar); font-size: .9rem }

/* Toasts go in the sky over the label, since at the bottom they'd cover the pads or the shelf. */
.toasts { --toasts-inset: 5rem 22rem auto 0; width: fit-content; margin-inline: auto }

.controls { grid-area: controls; display: grid; grid-template-columns: minmax(0, 1fr); gap: .6rem; padding: .75rem 1rem 1.25rem }
.caption { display: grid; place-items: center; font: 1.25rem / 1.25 var(--font-heading); text-align: center }

@media (max-width: 56rem) {
  main { grid-template: "stage" min(76vw, 52dvh) "controls" "side" / minmax(0, 1fr); height: auto; min-height: 100dvh }
  aside { border: 0 }
  .toasts { --toasts-inset: 2.25rem 0 auto }

  /* There's always room for two lines, so that the pads stay put under the player's thumbs. */
  .caption { height: 2.5em; font-size: 1.05rem }
}

/* On a phone that's held sideways, the ribbon gives way, so that the pads fit under the vat. */
@media (max-height: 30rem) {
  main { grid-template: "stage" calc(100dvh - 8.5rem) "controls" "side" / minmax(0, 1fr); height: auto }
  h1 { top: .4rem; font-size: 1.1rem }
  .caption { height: auto }
  .toasts { --toasts-inset: .25rem 0 auto }
  .controls .ribbon { order: 1 }
}
