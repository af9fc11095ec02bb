.toolbar { display: flex; flex-wrap: wrap; gap: 0.4rem }
button { border-color: var(--line); background: var(--panel) }
button:hover { border-color: var(--rim) }
button:not(.icon) { flex: 1; padding-inline: 0.5rem; white-space: nowrap }
