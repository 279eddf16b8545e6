.loom {
  display: grid;
  grid-template-columns: clamp(5.5rem, 12vw, 12rem) minmax(0, 1fr);
  column-gap: 0.6rem;
  user-select: none;
}
.loom.has-platforms { grid-template-columns: clamp(7.5rem, 15vw, 16rem) minmax(0, 1fr) }

.ruler, .names { position: relative; overflow: clip }

.ruler { grid-area: 1 / 2; height: 1.4rem }
.ruler span {
  position: absolute;
  bottom: 0;
  max-width: 108px;
  padding: 0 0 0.2rem 0.3rem;
  border-left: 1px solid var(--input);
  overflow: hidden;
  color: var(--muted-foreground);
  font-size: 11px;
  text-overflow: ellipsis;
  white-space: nowrap;
}

.names { grid-area: 2 / 1; color: var(--muted-foreground) }
.names p { font-size: 0.8rem; text-align: end }

/* Right to left, a long label loses its beginning, which its neighbors share, and not its platform. */
.names button {
  position: absolute;
  display: block;
  width: 100%;
  min-height: 0;
  overflow: hidden;
  direction: rtl;
  font: 10.5px/1 var(--font-mono);
  text-align: right;
  text-overflow: ellipsis;
  white-space: nowrap;
}
.names button:hover, .names .is-lit { color: var(--foreground) }
.names .is-lit { background: linear-gradient(to left, #7cc4ff40, transparent); font-weight: 700 }

.cloth { grid-area: 2 / 2; position: relative; background: var(--bare) }
canvas { display: block; width: 100%; height: 100%; cursor: crosshair; touch-action: pan-y }
canvas:active { cursor: grabbing }
canvas.holds-rows { touch-action: none }
.cloth:has(canvas:focus-visible) { outline: 2px solid var(--ring); outline-offset: 2px }
.no-match { position: absolute; inset: 0; align-content: center; text-align: center }

.ring { min-width: 2px; outline: 2px solid #7cc4ffb0; outline-offset: 2px; pointer-events: none }

.hint {
  position: absolute;
  z-index: 2;
  width: max-content;
  max-width: min(24rem, 50%);
  padding: 0.4rem 0.6rem;
  border: 1px solid var(--input);
  border-radius: 6px;
  background: var(--popover);
  font-size: 0.85rem;
  overflow-wrap: anywhere;
  pointer-events: none;
  translate: 12px 16px;
}
.hint.flipped { translate: calc(-100% - 12px) 16px }
