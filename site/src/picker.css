.picker { width: min(66rem, 100vw - 1rem); max-width: none }
header { display: flex; align-items: center; justify-content: space-between }
h2 { margin: 0; font-family: var(--font-heading); font-size: 1.3rem }
h3 { margin: 0.25rem 0 0.6rem; color: var(--muted-foreground); font-size: 0.9rem; font-weight: 400 }

.tiles { display: grid; grid-template-columns: repeat(auto-fill, minmax(4.7rem, 1fr)); gap: 0.3rem }
.tile {
  display: grid;
  grid-template-columns: 100%;
  gap: 0;
  padding: 0.35rem 0.1rem;
  border: 1px solid transparent;
  border-radius: var(--radius);
  background: var(--felt);
  font-size: 0.8rem;
  text-align: center;
  white-space: nowrap;
}
.tile:hover:enabled { border-color: var(--muted-foreground) }
.tile[aria-pressed="true"] { border-color: var(--primary) }
.tile :global(.plate) { width: 88%; height: auto; margin: auto }
.tile small { color: var(--muted-foreground); font-size: 0.68rem }
.tile .problem { color: var(--alarm) }

.workbench { display: grid; grid-template-columns: 1.1fr 1fr 1.25fr; align-items: center; gap: 1.5rem }
.model { align-self: stretch; display: flex; align-items: end; overflow: hidden; border-radius: var(--radius); background: radial-gradient(circle, #4d9aa0, #163d48) }
.sliders { display: grid; gap: 0.6rem }
.lookalikes { grid-template-columns: repeat(4, minmax(0, 1fr)) }

@media (width < 56rem) {
  .workbench { grid-template-columns: 1fr 1fr; gap: 0.75rem }
  .model { align-self: center }
  .lookalikes { grid-column: 1 / -1; grid-template-columns: repeat(auto-fill, minmax(4.7rem, 1fr)) }
}
