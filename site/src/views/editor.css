.glues { display: flex; align-items: center; justify-content: space-between; padding-top: 0.8rem; border-top: 1px solid var(--line); }
.pots { display: flex; }
.pot { width: 1.6rem; height: 1.6rem; min-height: 0; padding: 3px; border: 2px solid transparent; border-radius: 50%; background: var(--glue) content-box; }
.pot[aria-pressed="true"] { padding: 2px; border-color: white; }
.segmented button { padding-inline: 0.4rem; font-size: 0.75rem; }
.segmented [aria-pressed="true"] { box-shadow: inset 0 -2px var(--glue); }

.kinds { display: grid; grid-template-columns: repeat(auto-fill, minmax(7.8rem, 1fr)); gap: 6px; }

.new-kind {
  display: grid;
  grid-template-columns: auto auto;
  place-content: center;
  padding: 0.4rem 0;
  border: 1px dashed var(--line);
  border-radius: 10px;
}

.new-kind span { grid-column: span 2; text-align: center; }
.new-kind button { border-radius: 8px; }
.new-kind button:hover { background: var(--raised); }
.new-kind :global(.sketch) { display: block; width: 3.2rem; height: 3.2rem; }
.new-kind span, .tip { color: var(--faint); font-size: 0.8rem; line-height: 1.35; }

/* A control that gets the focus is scrolled clear of the footer. */
.kinds :global(button), .glues button { scroll-margin-bottom: 6rem; }

footer {
  position: sticky;
  bottom: -0.9rem;
  display: flex;
  flex-wrap: wrap;
  gap: 6px;
  margin: auto 0 -0.9rem;
  padding: 0.6rem 0 0.9rem;
  background: var(--panel);
}

#needs-pour { width: 100%; margin: 0; font-size: 0.8rem; line-height: 1.35; }
#needs-pour:empty { position: absolute; }
.try, .pour { flex: 1; min-width: max-content; padding-inline: 0.3rem; font-size: 0.82rem; }
