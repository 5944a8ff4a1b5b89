hgroup { display: flex; flex-wrap: wrap; align-items: baseline; gap: 0 1rem }
.badge.warning { flex-shrink: 1; white-space: normal }
.shot-name, .progress, figcaption, small { margin: 0; color: var(--muted-foreground); font-size: 0.8rem }

.wall-and-boxes { display: grid; grid-template-columns: 18rem 1fr; align-items: start; gap: 1.25rem }
figure { margin: 0 }
figcaption { margin-top: 0.5rem }

/* The gaps between the rows show the wood behind them, which makes the shelves. */
.wall {
  display: grid;
  grid-template: repeat(6, 2.1rem) / repeat(8, 1fr);
  gap: 0 3px;
  padding: 0 4px;
  border: 5px solid #6d4a2b;
  border-bottom: 0;
  border-radius: 4px;
  background: linear-gradient(transparent calc(100% - 5px), #6d4a2b 0) 0 0 / 100% 2.1rem, var(--felt);
  print-color-adjust: exact;
}
.wall span { display: grid; place-items: center; margin: 5px 0; border-radius: 3px 3px 0 0; background: var(--secondary); color: var(--muted-foreground); font-size: 0.7rem }
.wall .wanted { background: #f4bb3c; color: #241a02; font-weight: 700 }
.wall .ticked { background: #5fbdb8 }

.boxes { display: grid; grid-template-columns: repeat(auto-fill, minmax(14rem, 1fr)); gap: 0.6rem; margin: 0; padding: 0; list-style: none }
.box { margin: 0; padding: 0.5rem 0.6rem; border: 1px solid var(--border); border-radius: var(--radius); background: var(--felt); break-inside: avoid }
.box.ticked { border-color: #5fbdb8 }
.box.ticked .pick { opacity: 0.6 }
.box span { display: grid; flex: 1; line-height: 1.25 }

.lid { display: flex; align-items: center; justify-content: space-between; margin-bottom: 0.3rem; padding-bottom: 0.45rem; border-bottom: 1px solid var(--border) }
.lid label { display: flex; flex: 1; align-items: center; gap: 0.7rem; padding-left: 0.3rem; cursor: pointer }
.lid b { font-size: 1.05rem }
.tray { display: grid; grid-template-columns: repeat(4, 7px); grid-auto-rows: 5px; gap: 2px; print-color-adjust: exact }
.tray i { border-radius: 2px; background: var(--border) }
.tray .wanted { background: #f4bb3c }

.pick { display: flex; align-items: center; gap: 0.5rem; padding: 0.15rem 0 }
.pick b { font-weight: 500 }
.pick :global(.plate) { flex: none; width: 2.5rem }

@media (width < 42rem) {
  .wall-and-boxes { grid-template-columns: 1fr }
}

@media print {
  .tools { display: none }
  .wall-and-boxes { grid-template-columns: 1fr }
  figure { max-width: 18rem }
}
