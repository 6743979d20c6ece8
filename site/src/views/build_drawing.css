svg { display: block; flex: none; max-width: none; margin: auto; }
.tile { fill: color-mix(in srgb, var(--tint) 40%, var(--panel)); stroke: var(--tint); stroke-width: 0.04; stroke-linejoin: round; }
.bars { stroke: var(--glue); stroke-width: 0.12; }
.locks { fill: var(--glue); }

/* These dots are as wide as the knobs in picture/tiles.stet. */
.notches, .knobs { stroke-width: 0.28; stroke-linecap: round; }
.notches { stroke: var(--panel); }
.knobs { stroke: var(--glue); }

text {
  fill: white;
  stroke: var(--panel);
  stroke-width: 0.07;
  paint-order: stroke;
  font-size: 0.42px;
  font-weight: bold;
  text-anchor: middle;
  dominant-baseline: central;
}
