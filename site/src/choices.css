.panel { gap: 0.5rem }

.choice {
  display: flex;
  flex: 1;
  align-items: stretch;
  justify-content: start;
  gap: 0.75rem;
  max-height: 8rem;
  padding: 0;
  overflow: hidden;
  border: 1px solid var(--border);
  border-radius: var(--radius);
  background: var(--felt);
  text-align: start;
}
.choice:has(.warning) { min-height: fit-content; max-height: 10rem }
.badge.warning { flex-shrink: 1; margin-inline-end: 0.5rem; white-space: normal }
.choice:hover { border-color: var(--muted-foreground) }
.choice[aria-pressed="true"] { border-color: var(--primary); box-shadow: 0 0 0 1px var(--primary) }

.loop { display: flex; flex: none; align-items: end; width: 6rem; background: radial-gradient(circle, #3f8a92, #1a4a55) }
.loop :global(.puppet) { width: 100%; height: auto }
.facts { display: grid; align-content: center; gap: 0.15rem; padding-block: 0.3rem; color: var(--muted-foreground); font-size: 0.85rem }
.title { display: flex; flex-wrap: wrap; align-items: center; gap: 0 0.4rem }
strong { color: var(--foreground); font-size: 0.95rem }

.course-offer { display: grid; gap: 0.4rem }
small { color: var(--muted-foreground) }

@media (42rem <= width < 64rem) {
  .panel { display: grid; grid-template-columns: repeat(auto-fill, minmax(15rem, 1fr)) }
  header, .course-offer { grid-column: 1 / -1 }
  .choice { gap: 0.5rem }
  .loop { width: 5rem }
}
