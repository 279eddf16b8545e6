#tests { grid-column: 1 / -1; margin-top: 1rem }

[data-verdict="healthy"] { color: var(--healthy) }
[data-verdict="unreliable"] { color: var(--unreliable) }
[data-verdict="broken"] { color: var(--broken) }
[data-verdict="one machine"] { color: var(--machine) }
