.ledger :global(table) { font-size: 0.95rem; background: var(--sheet) }

.ledger :global(td), .ledger :global(th) {
  height: auto;
  padding: 0.2rem 0.5rem;
  white-space: nowrap;
}

.swatch {
  display: inline-block;
  width: 0.7rem;
  height: 0.7rem;
  margin-right: 0.4rem;
  border: 1px solid var(--ink);
  border-radius: 50%;
}

.gauge { display: inline-flex; width: 2.6rem; height: 0.5rem; border: 1px solid var(--faded) }
.gauge i { background: var(--gold); transition: width 0.5s }
.willing i { background: var(--reed) }
.points { display: inline-block; width: 1.5rem }
.hungry { color: var(--ochre); font-weight: 700 }
.total { margin-top: 0.3rem; text-align: right }

@media (width < 1100px), (width < 68.75em) {
  .gauge { display: none }
  .ledger :global(td), .ledger :global(th) { padding-inline: 0.25rem }

  /* A household's word goes below its harvest if there's no room beside it. */
  .ledger :global(td:last-child) { white-space: normal }
  .own-word { white-space: nowrap }
  .gift { display: block; white-space: nowrap }
}

@media (width >= 1100px) and (width >= 68.75em) and ((height < 900px) or (height < 56.25em)) {
  .ledger, .ledger :global(table) { line-height: 1.2 }
  .ledger :global(td), .ledger :global(th) { padding-block: 0.1rem }
}
