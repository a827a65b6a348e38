@import "stet/look";

@palette { color: #b0307f }

:root {
  --font-heading: "Iowan Old Style", "Palatino Linotype", Palatino, Georgia, serif;
  --cellar: #22101f;
  --shelf: #321a2e;
  --edge: #55344d;
  --cream: #fff3dc;
  --faint: #cfb3c4;
  --gold: #ffcf66;
  --red-grape: #e583c0;
  --white-grape: #c5dd7c;
}

body { background: var(--cellar) }

.foot-heavy { --foot: var(--red-grape) }
.foot-light { --foot: var(--white-grape) }

main { display: grid; grid-template: "stage" minmax(15rem, 1fr) "controls" auto / minmax(0, 1fr); height: 100dvh; background: var(--cellar); color: var(--cream) }

.stage { grid-area: stage; position: relative; overflow: hidden }

h1 {
  position: absolute;
  margin: 0;
  inset: .9rem 1rem auto;
  font: italic bold clamp(1.4rem, 3vw, 2.5rem) / 1.1 var(--font-heading);
  text-align: center;
  text-shadow: 0 2px 10px #22101f90;
}

.controls { grid-area: controls; display: grid; gap: .6rem; padding: .75rem 1rem 1.25rem }
.caption { display: grid; place-items: center; font: 1.25rem / 1.25 var(--font-heading); text-align: center }
