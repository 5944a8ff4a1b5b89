@import "stet/look";

@palette { color: #f4bb3c; gray: cool }

/* On a screen the page is always dark, like the studio around a lit set. Paper gets the light colors. */
:root {
  --background: light-dark(#fff, #0f191d);
  --card: light-dark(#fff, #17252b);
  --popover: light-dark(#fff, #1b2b32);
  --secondary: light-dark(#f2f2f2, #1f323a);
  --muted: light-dark(#f2f2f2, #1e3038);
  --accent: light-dark(#f2f2f2, #1f323a);
  --border: light-dark(#bbb, #2b3f47);
  --input: light-dark(#777, #7b8f96);
  --felt: light-dark(#fff, #101b20);
  --alarm: #ff7b6b;
  --radius: 10px;
  --font-heading: "Iowan Old Style", "Palatino Linotype", Palatino, Georgia, serif;
}

.app { max-width: 86rem; margin: auto; padding: 0 1.25rem 3rem }

.masthead { display: flex; flex-wrap: wrap; align-items: center; justify-content: space-between; gap: 0.5rem 2rem; padding: 0.75rem 0 }
.masthead hgroup { display: flex; flex-wrap: wrap; align-items: baseline; gap: 0 1rem }
.masthead h1 { margin: 0; color: #ffe2a0; font-size: 1.5rem }
.masthead p { margin: 0; color: var(--muted-foreground) }

[role="tabpanel"] { margin: 0; padding: 0 }

.finder { display: grid; grid-template-columns: 19rem minmax(0, 1fr) 21.5rem; gap: 0.75rem }
.finder > :nth-child(n + 4) { grid-column: 1 / -1 }

.panel {
  display: flex;
  flex-direction: column;
  gap: 0.75rem;
  min-width: 0;
  padding: 0.85rem 1rem;
  border: 1px solid var(--border);
  border-radius: 14px;
  background: var(--card);
}
.panel > header { display: flex; flex-wrap: wrap; align-items: center; justify-content: space-between; gap: 0.25rem 1rem; min-height: 1.75rem }
.panel h2 { margin: 0; font-family: var(--font-heading); font-size: 1.2rem }

.slider { gap: 0.2rem }
.slider > span { display: flex; justify-content: space-between }
.slider b { color: var(--primary-text); font-variant-numeric: tabular-nums }
.code { font-variant-numeric: tabular-nums }

@media (width < 64rem) {
  .finder { grid-template-columns: 18rem minmax(0, 1fr) }
  .finder > :nth-child(n + 3) { grid-column: 1 / -1 }
}

@media (width < 42rem) {
  .app { padding-inline: 0.6rem }
  .finder { grid-template-columns: minmax(0, 1fr) }
}

/* A printout is the list to take to the shelves. */
@media print {
  .finder { display: block }
  .finder:has(.fetch-list) > :not(.fetch-list), .masthead p, [role="tablist"] { display: none }
  .masthead h1 { color: inherit }
  .panel { padding: 0; border: 0 }
}
