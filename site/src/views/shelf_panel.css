.shelf { grid-area: shelf; border-left: 1px solid var(--line); }
header { display: flex; align-items: baseline; justify-content: space-between; gap: 0.5rem; }
.total, .figures, .may-miss { color: var(--faint); font-size: 0.8rem; }
.may-miss { margin: 0; }

.hopeless { margin: 0; padding: 0.4rem 0.6rem; border-left: 3px solid #ffa45c; border-radius: 4px; background: var(--raised); }

h3 { font-size: 0.85rem; color: var(--verdict); white-space: nowrap; }
.link { font-size: 0.75rem; white-space: normal; }
.figures { text-align: right; }
.tiles, .endless-tiles { white-space: nowrap; }

/* Beside "Show fewer" they always take two lines, so that no card moves as they change. */
.link + .figures { display: grid; line-height: 1.2; }
.link + .figures .dot { display: none; }

.cards { display: grid; grid-template-columns: repeat(4, 1fr); gap: 5px; margin-top: 0.3rem; }

.shape, .rest {
  position: relative;
  display: grid;
  place-content: center;
  justify-items: center;
  min-width: 0;
  height: 4.9rem;
  border-radius: 8px 8px 2px 2px;
  border-bottom: 2px solid color-mix(in srgb, var(--verdict) 55%, transparent);
  background: var(--raised);
  color: var(--faint);
  font-size: 0.72rem;
}

.shape:hover, .rest:hover { background: var(--line); }
.shape[aria-pressed="true"] { box-shadow: inset 0 0 0 2px var(--verdict); }
.shape :global(.sketch) { width: 3.2rem; height: 3.2rem; }
.shape:has(small) { line-height: 1.25; }
.shape:has(small) :global(.sketch) { height: 2.4rem; }
.shape small { color: var(--verdict); font-size: 0.64rem; letter-spacing: -0.02em; white-space: nowrap; }
.endless { position: absolute; top: 0; right: 0.25rem; color: var(--foreground); font-size: 1.1rem; line-height: 1.1; }
b { color: var(--foreground); }
