#saving p { margin: 0 }
.figure { color: var(--healthy); font-size: 2.4rem; font-weight: 650; line-height: 1.2 }

.ladder { display: grid; grid-auto-flow: column; grid-auto-columns: 1fr; gap: 0.4rem }
.ladder button {
  position: relative;
  display: grid;
  align-content: space-between;
  justify-content: center;
  height: 5.5rem;
  padding: 0.25rem;
  border-radius: 6px;
  overflow: clip;
  background: var(--bare);
  text-align: center;
}
.ladder button:hover { box-shadow: 0 0 0 1px var(--input) }
.ladder button[aria-pressed="true"] { box-shadow: 0 0 0 2px var(--healthy) }
.ladder i { position: absolute; inset: auto 0 0; background: #1b5f57; transition: height 0.25s }
.ladder b, .ladder span { position: relative }
.ladder span { font-size: 0.8rem }

.stakes { margin: 0; padding: 0; list-style: none }
.stakes li { margin: 0; border-bottom: 1px solid var(--border) }
.stakes label {
  display: grid;
  grid-template-columns: auto minmax(0, 1fr) fit-content(50%);
  gap: 0 0.6rem;
  width: auto;
  padding: 0.45rem 0;
}
.stakes .kind { grid-area: 1 / 3; text-align: end }
.stakes b { grid-area: 1 / 2; font-weight: 600; overflow-wrap: anywhere }
.stakes small, .stakes .platforms { grid-column: 2 / 4 }
.stakes .platforms { font-size: 0.85rem; font-weight: 400; overflow-wrap: anywhere }

#small-print { font-size: 0.8rem }
