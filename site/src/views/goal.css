.puzzles { flex: 1; min-width: 0; gap: 0; margin: 0; border: 0; box-shadow: none; }
.puzzles :global([role="tab"]) { gap: 0.35rem; height: 3.4rem; padding: 0 0.7rem; }
.puzzles :global(.sketch) { width: 2.1rem; height: 2.1rem; }
.name { display: grid; justify-items: start; line-height: 1.2; }
.stars { color: var(--faint); font-size: 0.8rem; }
b, .track .earned { color: var(--gold); }
.stars .helped, .track .helped { color: #d5e8ff; }

.goal { display: flex; flex-wrap: wrap; align-items: center; gap: 0.7rem; }
.goal :global(.sketch) { width: 6.2rem; height: 6.2rem; filter: drop-shadow(0 0 9px #ffc94d55); }
.brief { flex: 1; }
p { margin: 0; color: var(--faint); font-size: 0.85rem; line-height: 1.35; }

.goal :global(.recipes) { --gap: 5px; }

.yield { display: grid; grid-template-columns: 1fr auto; align-items: baseline; width: 100%; }
.first-try { grid-column: span 2; color: var(--foreground); }
.track { grid-column: span 2; position: relative; height: 6px; margin: 0.3rem 0.5rem 0.6rem 0; border-radius: 3px; background: var(--line); }
.filled { height: 100%; border-radius: 3px; background: var(--gold); transition: width 0.4s linear; }

.track span {
  position: absolute;
  top: 40%;
  translate: -50% -50%;
  color: #53688a;
  font-size: 1.25rem;
  text-shadow: 0 0 3px var(--panel), 0 0 3px var(--panel);
}

/* Where there's no room for the titles, the sketches stand for them. */
@media (max-width: 1270px) {
  .puzzles :global([role="tab"]) { gap: 0; padding: 0 0.5rem; }
  .title:not(:only-child) { position: absolute; width: 1px; overflow: hidden; clip-path: inset(50%); }
  .name { position: relative; }
  .stars { writing-mode: vertical-lr; }
}
