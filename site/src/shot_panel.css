.ends { display: grid; grid-template-columns: 1fr auto 1fr; align-items: center; gap: 2px }

.end-face {
  display: grid;
  justify-items: center;
  gap: 2px;
  padding: 0.5rem 0.75rem;
  border: 1px solid var(--border);
  border-radius: var(--radius);
  background: var(--felt);
}
.end-face small { color: var(--muted-foreground); white-space: nowrap }
.end-face :global(.plate) { max-width: 5.5rem }
