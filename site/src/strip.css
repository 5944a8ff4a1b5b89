.jaw { --part: #f0b94a }
.lips { --part: #e98a7a }
.brows { --part: #5fbdb8 }

h2 { flex: auto }
.legend { display: flex; flex-wrap: wrap; gap: 0 0.75rem; margin: 0; color: var(--muted-foreground); font-size: 0.8rem }
.legend span::before {
  content: "";
  display: inline-block;
  width: 0.6em;
  height: 0.6em;
  margin-right: 0.35em;
  border-radius: 2px;
  background: var(--part);
}

.strip { display: flex; justify-content: safe center; margin: 0; padding: 0 0 2px; overflow-x: auto; list-style: none }
li { display: grid; flex: 1 0 4.4rem; align-content: start; max-width: 8rem; margin: 0 }

@media (42rem <= width) {
  .strip.is-long { display: grid; grid-template-columns: repeat(auto-fill, minmax(4.4rem, 1fr)); padding-inline-start: 0.9rem }
}

/* The dashed line is the limit, and each bar stands on the join between two frames. */
.gauge { position: relative; height: 2.6rem; margin-top: 1.15rem; border-top: 1px dashed #ffffff26 }
.step { position: absolute; inset: 0 auto 0 0; display: flex; flex-direction: column; justify-content: end; align-items: center; translate: -50% }
.size { padding: 0 2px; background: var(--card); font-size: 0.75rem; line-height: 1.1rem; font-variant-numeric: tabular-nums }
.bar { display: flex; flex: none; flex-direction: column; width: 1.1rem; overflow: hidden; border-radius: 3px 3px 0 0 }
.bar span { background: var(--part) }
.too-large .size { color: var(--alarm); font-weight: 700 }
.too-large .bar span { background: var(--alarm) }

/* The cells join up into a length of film, with sprocket holes along its edges. */
.cell {
  --holes: radial-gradient(circle, #ffffff2b 2px, transparent 2.6px);
  position: relative;
  display: grid;
  grid-template-columns: 100%;
  gap: 0;
  padding: 1rem 0.4rem 0.8rem;
  border-radius: 0;
  background: var(--holes) top / 25% 12px repeat-x, var(--holes) bottom / 25% 12px repeat-x, #070c0e;
}
.cell:disabled { opacity: 1 }
.is-pinned { --pin: #b9a4ff }
.is-pinned .cell { background-color: #2c2450; box-shadow: inset 0 0 0 2px var(--pin) }
.cell :global(.pin-mark) { position: absolute; top: 0.8rem; right: 0.2rem; width: 0.85rem; height: 0.85rem; color: var(--pin); fill: currentColor }
.cell[aria-current="true"] { background-color: #24505a }
.past-end .cell { opacity: 0.4 }
.is-blocking .cell { background-color: #4a1c18; box-shadow: inset 0 0 0 2px var(--alarm); opacity: 1 }
.cell :global(.plate) { width: 100%; height: auto }
.frame-number { position: absolute; top: 0; left: 50%; width: 1.5rem; background-color: inherit; color: #e9c979; font-size: 0.7rem; line-height: 0.95rem; text-align: center; translate: -50% }
.blank { aspect-ratio: 1; scale: 0.72; border: 2px dashed #ffffff30; border-radius: 45% }
.caption { display: flex; justify-content: center; gap: 0.35em; font-size: 0.72rem; white-space: nowrap }
.shape { color: var(--muted-foreground) }

.end-label { margin-top: 0.75rem; color: var(--muted-foreground); font-size: 0.75rem; text-align: center }
.mouth-choice, .pin-choice { gap: 2px; margin: 0.4rem 2px 0; padding-inline: 0; border-style: dashed; background: none; color: var(--muted-foreground); font-size: 0.75rem }
.mouth-choice.is-required { border: 1px solid var(--primary); background: var(--primary); color: var(--primary-foreground); font-weight: 700 }
.pin-choice { margin-top: 0.25rem }
.is-pinned .pin-choice { border: 1px solid var(--pin); background: var(--pin); color: #1a1238; font-size: 0.68rem; font-weight: 700 }
.mouth-option :global(.plate) { width: 2.25rem }
