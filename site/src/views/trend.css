.trend { flex: none; width: 100%; height: 3rem; border-radius: 8px; }
path { fill: color-mix(in srgb, var(--verdict) 60%, var(--panel)); }
.verdict-finished { fill: var(--verdict); }
.verdict-loose { fill: var(--line); }
