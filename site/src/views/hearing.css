.doors {
  display: grid;
  grid-template-columns: repeat(6, minmax(0, 1fr));
  margin-bottom: 0.5rem;
  --portrait: 2.8rem;
}

.doors button {
  display: grid;
  gap: 0;
  justify-items: center;
  justify-content: center;
  padding: 0.3rem 0 0.1rem;
  font-size: 0.85rem;
  white-space: nowrap;
  border-bottom: 2px solid transparent;
}

.doors button:hover { background: var(--papyrus) }
.doors [aria-pressed="true"] { background: var(--papyrus); border-color: var(--ochre) }

.visit { display: grid; gap: 0.4rem }
header, footer { display: flex; flex-wrap: wrap; align-items: center; gap: 0.3rem 0.6rem }
h3, .memory { margin-right: auto }
h3 { font-size: 1.15rem }
.muted { font-size: 0.93rem }
blockquote { margin: 0; padding-left: 0.7rem; border-left: 4px solid; color: var(--ink) }

.reasons { margin: 0 0 0.4rem; padding: 0 }
.reasons li { display: flex; justify-content: space-between; gap: 1rem }
