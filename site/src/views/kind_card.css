.kind { position: relative; border-radius: 10px; background: var(--raised); }
.tile-number { position: absolute; top: 0.4rem; left: 0.5rem; font-size: 0.85rem; font-weight: bold; line-height: 1; }
.drawing { position: relative; width: 7.4rem; margin: auto; }
.drawing svg { display: block; width: 100%; }

path { fill: color-mix(in srgb, var(--tint) 55%, var(--panel)); stroke: var(--tint); stroke-width: 0.04; stroke-linejoin: round; }
g, .socket { fill: var(--glue); stroke: none; }
.notch { fill: var(--raised); }

.edge { position: absolute; width: 1.9rem; height: 1.9rem; min-height: 0; translate: -50% -50%; border-radius: 50%; }
.kind:hover .edge { border: 1px dashed #ffffff40; }
.kind .edge:hover { border: 2px solid var(--glue); }

.remove { position: absolute; top: 0; right: 0; }
.remove, .share button { display: flex; padding: 0.4rem; color: var(--faint); }
.remove:hover, .share button:hover { color: white; }
.share { display: flex; align-items: center; justify-content: space-between; padding: 0 0.3rem; font-size: 0.8rem; }
