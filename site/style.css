@import "stet/look";

@palette { color: #3fd0b9; gray: cool }

:root {
  --font-size: 14px;
  --spacing: 3.5px;
  --font-mono: ui-monospace, "SF Mono", Menlo, Consolas, monospace;

  /* The first four are the canvas's colors for failures, as in src/paint.stet. */
  --broken: #ff5c5c;
  --unreliable: #ffc247;
  --machine: #c49bff;
  --lone: #ffffff;
  --healthy: #4fdcc0;
  --cursor: #7cc4ff;
  --spent: #4a6480;
  --bare: #05080b;
}

.ink-broken { color: var(--broken) }
.ink-unreliable { color: var(--unreliable) }
.ink-machine { color: var(--machine) }
.ink-lone { color: var(--lone) }
.ink-healthy { color: var(--healthy) }
.kind { font-size: 0.72rem; font-weight: 600; letter-spacing: 0.05em; text-transform: uppercase }

.page { display: grid; gap: 1rem; align-content: start; min-height: 100dvh; padding: 1rem 1.5rem 3rem }
h1 { margin-right: 0.75rem; font: 600 1.75rem/1.1 "Iowan Old Style", Palatino, Georgia, serif }
.how-to { max-width: none; font-size: 0.8rem }
dialog.format { width: 38rem }

main { display: grid; grid-template-columns: minmax(0, 1fr) 24rem; gap: 1.25rem 2rem }
.workbench { --gap: 0.5rem; align-content: start }

aside { display: flex; flex-direction: column; gap: 0.5rem }
aside [role="tablist"] { flex: none }
.panel { display: grid; grid-template-columns: minmax(0, 1fr); gap: 0.75rem; padding: 0.25rem 2px }

/* Beside the carpet, a long panel scrolls by itself, so that the carpet stays in sight. */
@media (width >= 62rem) {
  aside { contain: size; min-height: 44rem }
  .panel { overflow-y: auto; scrollbar-width: thin }

  /* Otherwise a part that can scroll, such as a table, would shrink to make room for the rest. */
  .panel { grid-auto-rows: max-content }
  .panel .machines { max-height: 32rem }

  /* A carpet with few rows is shorter than the panel, so the table goes beside the panel too. */
  .few-rows { grid-template-rows: auto 1fr }
  .few-rows aside { grid-area: 1 / 2 / 3; max-height: 48rem }
  .few-rows #tests { grid-column: 1 }
}

@media (width < 62rem) {
  .page { padding-inline: 1rem 1.4rem }
  main { grid-template-columns: minmax(0, 1fr) }
}
