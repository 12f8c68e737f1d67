.diagram { position: relative; overflow: hidden; border-radius: 1rem; background: var(--counter); break-inside: avoid }
.diagram .caption { margin: 0.9rem 1rem 0 }
svg { display: block; max-width: 100%; height: auto }

text { fill: var(--foreground); font-size: 13px; text-anchor: middle }

.ribbon { fill: none; stroke: var(--hue); stroke-opacity: 0.55 }
.share rect { fill: var(--paper); stroke: var(--hue); stroke-width: 1.5 }
.share text { font-size: 14px; font-weight: 700 }

.clay { fill: color-mix(in srgb, var(--hue) 20%, var(--paper)); stroke: var(--hue); stroke-width: 1.5 }
.glaze { fill: var(--hue) }
.title { font: 700 14.5px var(--font-serif) }
.steps { font-size: 10.5px; opacity: 0.75 }
.unused .clay { stroke: var(--warning-mark); stroke-dasharray: 5 3 }
.leftover { fill: var(--warning); font-weight: 700 }

.plus { fill: var(--muted-foreground) }
.addition, .named { cursor: pointer }
.addition:hover, .addition.chosen { fill: var(--primary-text); text-decoration: underline }
.named:hover .clay { stroke-width: 2.5 }

@media screen {
  .ribbon, .bowl, .share { transition: opacity 0.15s }
  .ribbon.dim, .share.dim { opacity: 0.2 }

  /* A bowl turns gray and doesn't fade, or the ribbons would show through it. */
  .bowl.dim { --hue: var(--rule) }
  .bowl.dim text { opacity: 0.4 }
}

/* This leaves room for the zoom buttons where the drawing fills the width. */
.canvas.broad { padding-bottom: 2.25rem }

@container (width < 46rem) {
  .canvas { padding-bottom: 2.25rem }
}
