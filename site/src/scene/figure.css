.skin { fill: var(--skin) }
.bare { stroke: var(--skin) }
.sleeve { stroke: var(--shirt) }
.breeches { stroke: var(--breeches) }

@media (prefers-reduced-motion: reduce) {
  .body, .body > g { transform: none }
  .head { transform: translateY(-180px) }
}
