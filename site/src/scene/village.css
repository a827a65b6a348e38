.fading { transition: opacity 2.5s, translate 2.5s }
.glow { opacity: 0; transition-duration: .4s }
.lit .glow { opacity: 1 }
