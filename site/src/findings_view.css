#alarm {
  display: block;
  padding: 0.5rem 0.75rem;
  border: 1px solid #ff5c5c66;
  border-radius: var(--radius);
  background: #ff5c5c1a;
}
#alarm:hover { background: #ff5c5c2e }
#alarm b { color: #ff8c8c }

.findings { display: grid; gap: 0.4rem; margin: 0; padding: 0; list-style: none }
.findings li { margin: 0; border-left: 3px solid; border-radius: 0 6px 6px 0 }
.findings li:hover, .findings li:has([aria-pressed="true"]) { background: var(--muted) }
.findings li > button {
  display: grid;
  justify-content: stretch;
  gap: 0.1rem;
  width: 100%;
  padding: 0.4rem 0.7rem;
  color: inherit;
}
.findings b { color: var(--foreground); overflow-wrap: anywhere }
.story { font-size: 0.85rem }
.findings .platforms { color: var(--foreground); font-size: 0.85rem; overflow-wrap: anywhere }
.members { gap: 0 0.8rem; padding: 0 0.7rem 0.5rem; font-size: 0.85rem }
.members button { overflow-wrap: anywhere; white-space: normal }
