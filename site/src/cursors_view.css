.caption {
  grid-area: 3 / 1;
  display: grid;
  align-content: end;
  padding-right: 0.8rem;
  font-size: 0.75rem;
  text-align: end;
}

#reruns {
  grid-area: 3 / 2;
  position: relative;
  height: 5.5rem;
  margin-top: 0.5rem;
  border-bottom: 1px solid var(--input);
  overflow: clip;
  cursor: col-resize;
  touch-action: pan-y;
}

.bar {
  bottom: 0;
  display: flex;
  align-items: end;
  min-height: 1px;
  margin-right: 1px;
  background: var(--spent);
}
.saved { flex: 1; background: var(--healthy) }

/* Its shadow dims the bars that are outside the cursors. */
.measured { inset-block: 0; background: #7cc4ff12; box-shadow: 0 0 0 100vw #111316b8 }

.cursors { grid-area: 2 / 2 / 4; position: relative; pointer-events: none }
.cursor { position: absolute; inset-block: 0; width: 1px; background: #7cc4ffb0 }
.cursor.at-start { margin-left: -1px }
.cursor.is-away { background: none; opacity: 0.45 }

.cursor div {
  position: absolute;
  bottom: 2.4rem;
  width: 13px;
  height: 2.6rem;
  background: linear-gradient(#0b2a44 0 0) center / 2px 40% no-repeat var(--cursor);
  cursor: ew-resize;
  pointer-events: auto;
  touch-action: none;
}
.cursor div::before { content: ""; position: absolute; inset: -8px -4px }
.at-start div { right: 0; border-radius: 6px 0 0 6px }
.at-end div { left: 0; border-radius: 0 6px 6px 0 }

.measurement { padding-top: 0.5rem; border-top: 1px solid var(--border) }
.measurement strong { color: var(--cursor); font-size: 1.4rem; font-variant-numeric: tabular-nums }
