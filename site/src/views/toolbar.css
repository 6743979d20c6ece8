.toolbar {
  position: absolute;
  inset: auto 0.5rem 0.7rem;
  display: flex;
  align-items: center;
  gap: 0.6rem;
  max-width: 36rem;
  margin: auto;
  padding: 0.35rem;
  border: 1px solid var(--line);
  border-radius: 14px;
  background: #0e1622ee;
}

.buttons { display: flex; }
button[aria-pressed="true"] { background: var(--gold); color: var(--panel); }

.thermostat { display: flex; flex: 1; align-items: center; min-width: 0; }
.degrees { width: 3.3rem; text-align: right; }
.scale { position: relative; flex: 1; }
.melts { position: absolute; top: -3px; display: flex; gap: 1px; translate: -50%; }
.melts i { width: 6px; height: 6px; border-radius: 50%; background: var(--glue); }

input {
  appearance: none;
  display: block;
  width: 100%;
  height: 1.5rem;
  margin: 0;
  background: linear-gradient(90deg, #4a8dff, #3fc9c0 40%, #c06ad8 68%, #ff5a36) center / 100% 5px no-repeat;
}

/* The look fills the track up to the thumb, which would hide the gradient. */
input::-webkit-slider-runnable-track { background: none; }
input::-webkit-slider-thumb { border-image: none; box-shadow: none; background: white; }

@media (max-width: 1100px) {
  .toolbar { gap: 0.3rem; }
  button { width: 2.1rem; min-width: 0; padding: 0; }
}
