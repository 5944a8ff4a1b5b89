p, figure { margin: 0 }

.pairs { display: grid; grid-template-columns: repeat(auto-fill, minmax(14rem, 1fr)); gap: 0.75rem; margin: 0; padding: 0; list-style: none }
li { display: grid; justify-items: center; gap: 0.75rem; margin: 0; padding: 1rem; border: 1px solid var(--border); border-radius: var(--radius); background: var(--felt) }
.is-mismatched { border-color: var(--alarm) }
.is-mismatched label { color: var(--alarm) }

.samples { display: grid; grid-template-columns: 1fr 1fr; width: 100% }
figcaption { display: grid; color: var(--foreground); text-align: center }
small { color: var(--muted-foreground) }
