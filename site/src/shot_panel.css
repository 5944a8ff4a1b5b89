.ends { display: grid; grid-template-columns: 1fr auto 1fr; align-items: center; gap: 2px }
.length { display: grid; grid-template-columns: minmax(0, 1fr) auto; align-items: end; gap: 0.75rem }

.end-face {
  display: grid;
  grid-template-columns: 100%;
  justify-items: center;
  gap: 2px;
  padding: 0.5rem 0.25rem;
  border: 1px solid var(--border);
  border-radius: var(--radius);
  background: var(--felt);
}
.end-face small { color: var(--muted-foreground); white-space: nowrap }
.end-face:hover { border-color: var(--primary) }
.end-face strong { display: flex; align-items: center; gap: 0.15rem }
.end-face :global(.plate) { width: 5.75rem; height: auto }
