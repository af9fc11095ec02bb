.history { overflow-y: auto; color: var(--muted-foreground); font-size: 0.875rem; scrollbar-width: thin }

ul { display: grid; gap: 0.45rem; margin: 0; padding-inline-start: 1.2rem }
ul li::marker { color: var(--rim) }
li { margin: 0 }

ol { margin: 0; padding: 0; list-style: none }
ol li { display: grid; grid-template-columns: 4.4rem 1fr; padding: 0.4rem 0; border-bottom: 1px solid var(--line) }
ol li:first-child { color: var(--foreground) }
b { color: var(--team) }
span, em { grid-column: 2 }
em { color: var(--team); font-style: normal }
