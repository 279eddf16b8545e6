.toolbar { --gap: 0.5rem; font-size: 0.85rem }
.toolbar input { width: clamp(8rem, 12vw, 12rem) }
.zoomers { --gap: 0 }

.legend {
  display: flex;
  flex-wrap: wrap;
  justify-content: end;
  gap: 0.2rem 1rem;
  margin: 0;
  padding: 0;
  color: var(--muted-foreground);
  font-size: 0.75rem;
}
.legend li { display: flex; align-items: center; gap: 0.35rem; margin: 0 }
.legend i { width: 0.7rem; height: 0.7rem; border-radius: 2px }
.legend .outline { width: 1.2rem; border: 1px dashed var(--broken) }
