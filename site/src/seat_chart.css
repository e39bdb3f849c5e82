svg { width: 100%; max-width: 22rem; margin-inline: auto }
circle { fill: var(--tint) }
.vacant { fill: none; stroke: var(--muted-foreground); stroke-dasharray: 2 }
text { fill: var(--muted-foreground); font-size: 8px; text-anchor: middle }
.filled { fill: var(--foreground); font: 600 30px var(--font-heading) }
