h2 { font: 600 1.15rem var(--font-mono); overflow-wrap: anywhere }
h3 { margin: 0; font-size: 1rem }

#other-platforms { --gap: 0.4rem }
#other-platforms button { max-width: 100%; height: auto; white-space: normal }
#other-platforms bdi { overflow-wrap: anywhere }

.card { --gap: 0.6rem; padding: 0.75rem }
.runs p { margin: 0 }
.run-passed { color: var(--healthy) }
.run-failed { color: var(--broken) }
.steppers { --gap: 0.3rem }

.periods { margin: 0; padding: 0; list-style: none }
.periods li { margin: 0; border-top: 1px solid var(--border) }
.periods li:hover { background: var(--muted) }
.periods button { display: grid; justify-content: stretch; gap: 0; width: 100%; padding: 0.4rem 0 }
.story { font-size: 0.85rem }
