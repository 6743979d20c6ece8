.bath { grid-area: bath; position: relative; background: #090f17; }
canvas { position: absolute; inset: 0; width: 100%; height: 100%; touch-action: none; }
.no-gpu { position: absolute; inset: 40% 2rem auto; text-align: center; }
.zoom { position: absolute; top: 0; right: 0; width: 10rem; height: 3.6rem; }
