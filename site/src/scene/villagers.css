.shirt { fill: var(--shirt) }
