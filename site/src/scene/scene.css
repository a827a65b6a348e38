.scene { position: absolute; inset: 0; width: 100%; height: 100%; stroke-linecap: round; stroke-linejoin: round }

.treader { --skin: #f3c29b; --shirt: #fff3dc; --breeches: #fff3dc }
.bassist { --skin: #efb48f; --shirt: #6f9bd1; --breeches: #4b4458; --x: 135px; --y: 528px }
.drummer { --skin: #a9693f; --shirt: #ffc94d; --breeches: #fff3dc; --x: 812px; --y: 494px }
.fiddler { --skin: #d9a070; --shirt: #f7e6cf; --breeches: #5b3a2a; --x: 902px; --y: 544px }

.bassist.playing { --x: 322px; --y: 394px }
.drummer.playing { --x: 596px; --y: 380px }
.fiddler.playing { --x: 690px; --y: 398px }

/* The two directions move separately, and the upward one overshoots, which makes a leap. */
.neighbor { translate: var(--x) 0; transition: translate .7s cubic-bezier(.1, .6, .3, 1) }
.neighbor > g { translate: 0 var(--y); transition: translate .7s cubic-bezier(.4, -1.3, .8, .2) }
.playing { transition-timing-function: cubic-bezier(.6, 0, .7, .9) }
.playing > g { transition-timing-function: cubic-bezier(.15, 1, .5, 2.2) }

@media (prefers-reduced-motion: reduce) {
  .neighbor, .neighbor > g { transition: none }
  .splashes, .notes { display: none }
}
