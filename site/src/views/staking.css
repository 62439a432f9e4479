.staking { display: grid; gap: 0.55rem }
.boundaries button { padding: 0.4rem 0.1rem 0.15rem }

.sides {
  display: flex;
  gap: 2px;
  margin-bottom: 0.2rem;
  background: var(--ink);
  border: 1px solid var(--ink);
}

.sides i { width: 1.2rem; height: 0.55rem }

.guides { display: flex; flex-wrap: wrap; align-items: center; gap: 0.3rem; min-height: 2rem }
.guides i { font-size: 0.93rem; color: var(--faded) }
.guides [aria-pressed="true"] { background: #f2d587 }

.rope-end {
  display: grid;
  grid-template-columns: minmax(0, 1fr) 10.8rem;
  align-items: center;
  gap: 0.1rem 0.7rem;
}

.rope-end :global(button) { padding-inline: 0; white-space: nowrap }
.rope-end label { gap: 0; margin: 0 }
.rope-end input { width: 100% }
[role="alert"] { grid-column: 1 / -1; color: var(--ochre) }

.previews { display: grid; grid-template-columns: 1fr 1fr; gap: 0.5rem }
.preview { display: grid; padding-left: 0.5rem; border-left: 4px solid }
