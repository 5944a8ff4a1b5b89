.blocked { gap: 1.25rem; border-color: color-mix(in srgb, var(--alarm) 60%, var(--card)) }
.reason, .changes { display: grid; gap: 0.4rem }
h2 { color: var(--alarm) }
p { margin: 0 }
small { color: var(--muted-foreground) }

.jump { display: flex; align-items: center; justify-content: center; gap: 0.75rem; color: var(--alarm); font-size: 1.25rem }
.jump :global(.plate) { width: 4.5rem }
