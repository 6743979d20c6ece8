.bath { grid-area: bath; position: relative; container-type: inline-size; background: #090f17; }
canvas { position: absolute; inset: 0; width: 100%; height: 100%; touch-action: none; }
.no-gpu { position: absolute; inset: 40% 2rem auto; text-align: center; }
.zoom { position: absolute; top: 0; right: 0; width: 10rem; height: 3.6rem; }

canvas:focus-visible { outline-offset: -3px; }
canvas:not(:focus-visible) + .keys { display: none; }

.keys {
  position: absolute;
  inset: auto 0.5rem 4.2rem;
  width: fit-content;
  margin: auto;
  padding: 0.3rem 0.7rem;
  border-radius: 8px;
  background: #0e1622ee;
  font-size: 0.8rem;
  pointer-events: none;
}

.caption {
  position: absolute;
  top: 0.7rem;
  left: 0.7rem;
  display: flex;
  align-items: center;
  gap: 0.6rem;
  padding: 0.4rem;
  border: 1px solid var(--line);
  border-radius: 14px;
  background: #0e1622ee;
}

.caption :global(.sketch) { width: 3.6rem; height: 3.6rem; }
.caption p { margin: 0; }
.caption span { display: block; color: var(--verdict); font-size: 0.8rem; }

/* Where there's no room beside the zoom buttons, the caption goes below them. */
@container (max-width: 32rem) {
  .caption { top: 3.6rem; margin-right: 0.7rem; }
}
