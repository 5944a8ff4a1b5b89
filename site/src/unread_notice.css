.unread { margin: 0 0 0.75rem; border-color: color-mix(in srgb, var(--alarm) 60%, var(--card)) }
h2 { color: var(--alarm) }
p { margin: 0 }
ul { max-height: 8rem; margin: 0; overflow: auto; overflow-wrap: anywhere }
button { align-self: start }
