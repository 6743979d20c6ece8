/* Its height is fixed, so that nothing moves as builds come and go. */
.closer-look {
  grid-area: look;
  display: flex;
  flex-direction: column;
  height: 46dvh;
  border-top: 1px solid var(--line);
  border-left: 1px solid var(--line);
}

/* Below the bath, it's scrolled to with the bath still in sight. */
@media (max-width: 979px) {
  .closer-look { height: 42dvh; border-left: 0; border-bottom: 1px solid var(--line); scroll-margin-top: 58dvh; }
}

header { display: flex; align-items: baseline; justify-content: space-between; padding: 0.5rem 0.9rem 0.2rem; }
h2 { font-size: 1.05rem; }
.count { color: var(--faint); font-size: 0.8rem; }
.used-up { margin: 0; padding: 0.35rem 0.9rem; border-top: 1px solid var(--line); color: #ffa45c; font-size: 0.85rem; }

.builds {
  display: flex;
  flex: 1;
  flex-wrap: wrap;
  align-content: start;
  gap: 5px;
  min-height: 0;
  padding: 0.3rem 0.9rem 0.6rem;
  overflow: auto;
  scroll-padding: 0.3rem;
  scrollbar-width: thin;
}

.build {
  display: flex;
  flex: none;
  flex-direction: column;
  align-items: stretch;
  min-width: 5.5rem;
  max-width: none;
  padding: 0.25rem;
  border-radius: 8px;
  background: var(--raised);
}

.build:hover { background: var(--line); }
.build[aria-pressed="true"] { box-shadow: inset 0 0 0 2px var(--gold); }

/* The drawing sets a build's width, and its words don't. */
.facts { display: grid; contain: inline-size; color: var(--faint); font-size: 0.72rem; line-height: 1.25; text-align: left; }
b { color: var(--foreground); }
