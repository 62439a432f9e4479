.quarrels { margin-bottom: 0.4rem }
.quarrels button { padding: 0.2rem 0 0.1rem }

[data-standing] { font-style: italic; white-space: nowrap; color: var(--faded) }
[data-standing="at_peace"] { font-weight: 700; color: var(--reed) }
[data-standing="embittered"] { font-weight: 700; color: var(--ochre) }

.quarrel, .answers { display: grid; gap: 0.35rem }
.quarrel { outline: none }
header { display: flex; justify-content: space-between; align-items: baseline; gap: 0.6rem }
h3 { font-size: 1.15rem }
h3::first-letter { text-transform: uppercase }
.muted, blockquote { font-size: 0.93rem }

.rulings { display: grid; grid-template-columns: 1fr 1fr; gap: 0.3rem 0.6rem; margin-top: 0.2rem }
.rulings :global(button) { padding-inline: 0.2rem }
.rulings small { grid-column: 1 / -1; font-size: 0.9rem; font-style: italic }

.digging { display: flex; align-items: center; gap: 0.7rem; font-size: 0.93rem }
.digging > :global(button) { flex: none; width: 4.5rem }
.digging strong { color: var(--ochre) }

@media (width < 1100px), (width < 68.75em) {
  .quarrels small { font-size: 0.78rem }
}
