@import "stet/look";
@palette { color: #ffc94d; gray: cool }

:root {
  --font-size: 14px;
  --font-heading: "Iowan Old Style", Palatino, Georgia, serif;
  --panel: #0e1622;
  --raised: #172333;
  --line: #25364c;
  --faint: #9aabc2;
  --gold: #ffc94d;
}

/* The look's own surfaces are gray, and these suit the water better. */
main.dark { --card: #172333; --popover: #172333; --secondary: #25364c; --muted: #25364c; --accent: #25364c; }

body { margin: 0; background: var(--panel); }

main {
  display: grid;
  grid-template: auto minmax(0, 1fr) / minmax(0, 1fr);
  height: 100dvh;
  background: var(--panel);
  font-variant-numeric: tabular-nums;
}

.top { display: flex; align-items: center; gap: 0 0.9rem; padding: 0 0.9rem; border-bottom: 1px solid var(--line); }
h1 { margin: 0; width: 17.2rem; font-size: 1.3rem; white-space: nowrap; }
h1 i { color: var(--gold); font-weight: normal; }

.room {
  display: grid;
  grid-template: "bench bath shelf" minmax(0, 1fr) "bench bath look" auto / 19rem minmax(0, 1fr) 19.5rem;
  margin: 0;
  padding: 0;
}

.bench { grid-area: bench; border-right: 1px solid var(--line); }

.panel {
  display: flex;
  flex-direction: column;
  gap: 0.75rem;
  padding: 0.9rem;
  overflow-y: auto;
  scrollbar-width: thin;
}

h2 { font-size: 1.2rem; }

/* These match picture/colors.stet. */
.form-triangle { --tint: #ffa98a; }
.form-square { --tint: #9db4ff; }
.form-diamond { --tint: #f7a6e4; }
.form-hexagon { --tint: #62e6dc; }
.glue-red { --glue: #ff4060; }
.glue-yellow { --glue: #ffe633; }
.glue-green { --glue: #35e860; }
.glue-blue { --glue: #1fa2ff; }
.glue-violet { --glue: #c257ff; }

.verdict-finished { --verdict: var(--gold); }
.verdict-promising { --verdict: #6fdca4; }
.verdict-false_start { --verdict: #ffa45c; }
.verdict-chain { --verdict: #6fb7ff; }
.verdict-clump { --verdict: #c49bff; }
.verdict-dead_end { --verdict: #ff8492; }
.verdict-loose { --verdict: #9aabc2; }

.sketch path {
  fill: color-mix(in srgb, var(--tint) 55%, var(--panel));
  stroke: var(--tint);
  stroke-width: 0.09;
  stroke-linejoin: round;
}

/* On a narrow screen the bath comes first, and the page scrolls on to the panels. */
@media (max-width: 979px) {
  main { height: auto; min-height: 100dvh; }
  .top { flex-wrap: wrap; }
  h1 { width: 100%; padding-top: 0.5rem; }
  .room { grid-template: "bath bath" 58dvh "look look" auto "bench shelf" auto / minmax(0, 1fr) minmax(0, 1fr); }
}

@media (max-width: 640px) {
  .room { grid-template: "bath" 54dvh "look" auto "bench" auto "shelf" minmax(100dvh, auto) / minmax(0, 1fr); }
}
