.examples { display: flex; flex-wrap: wrap; gap: 0.5rem; align-items: center; grid-column: 1 / -1 }
span { margin-inline: 0.25rem }
button { border-radius: 99px }
button[aria-pressed="true"] { color: var(--file); box-shadow: inset 0 0 0 1px var(--file) }
