.retime { width: min(24rem, 100vw - 1rem) }
h2 { margin: 0; font-family: var(--font-heading); font-size: 1.3rem }
p { margin: 0 }
[role="status"] { min-height: 1lh }
.problem { color: var(--alarm) }
