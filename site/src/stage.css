.stage {
  display: grid;
  grid-template-rows: 1fr auto;
  container-type: inline-size;
  overflow: hidden;
  border: 1px solid var(--border);
  border-radius: 14px;
  background: var(--card);
}

.set {
  position: relative;
  min-height: 22rem;
  overflow: hidden;
  background: radial-gradient(ellipse 60% 85% at 50% 45%, #4d9aa0, #24606b 55%, #10303a);
}
.set.is-blocked { background: radial-gradient(ellipse 60% 85% at 50% 45%, #7a6a6c, #4a3a40 55%, #261c22) }
.warning-light {
  position: absolute;
  bottom: 0.75rem;
  left: 0.75rem;
  z-index: 1;
  margin: 0;
  padding: 0.15rem 0.6rem;
  border-radius: 1rem;
  background: var(--alarm);
  color: #2a0a06;
  font-size: 0.8rem;
  font-weight: 700;
}
.figure { position: absolute; inset: 0.6rem 0 -1px; filter: drop-shadow(14px 6px 14px #04141a99) }
.figure :global(.puppet) { height: 100% }
.onion-skin { opacity: 0.45; filter: none }

.counter, .measurements { position: absolute; z-index: 1; margin: 0; color: #d4ecec; font-variant-numeric: tabular-nums }
.counter { top: 0.7rem; left: 1rem; font-size: 0.85rem }
.counter b { color: #fff; font-size: 1.3rem }
.measurements { top: 0.95rem; right: 1rem; display: grid; grid-template-columns: auto 3.4rem; gap: 0.15rem 0.5rem; font-size: 0.75rem }
.measurements dt, .measurements dd { margin: 0; color: inherit; font-size: inherit; text-align: right; white-space: nowrap }
.measurements dd { color: #fff; font-weight: 600 }

.transport { display: flex; flex-wrap: wrap; align-items: center; justify-content: space-between; gap: 0.4rem; padding: 0.5rem 0.75rem }
.buttons { display: flex; gap: 0.25rem }
.buttons [aria-pressed="true"] { color: var(--primary-text) }

/* The puppet moves aside for the measurements, until there's no room for both. */
@container (26rem <= width < 34rem) {
  .figure { inset: 2rem 7rem -1px 0 }
}

@container (width < 26rem) {
  .measurements { display: none }
  .transport { gap: 0.2rem; padding-inline: 0.4rem }
  .buttons { gap: 0 }
  .segmented button { padding-inline: 0.4rem }
}
