.panel { --background: var(--card) }
p { margin: 0 }
.label { display: inline-flex; align-items: center; gap: 0.6rem; vertical-align: middle }
.label :global(.plate) { flex: none; width: 3rem }
