.prologue {
  display: grid;
  gap: 0.8rem;
  justify-items: center;
  padding: 1.1rem 1.3rem;
  background: var(--sheet);
  border: 1px solid var(--faded);
  --portrait: 4rem;
}

.prologue button { font-size: 1.15rem; padding: 0.6rem 2rem }
.opening { font-size: 1.2rem; font-style: italic; text-align: center }

dl {
  display: grid;
  grid-template-columns: auto 1fr;
  gap: 0.5rem 0.8rem;
  margin: 0;
  padding: 0.9rem 0;
  border-block: 1px solid var(--rule);
}

dt, dd { margin: 0; font-size: 1rem }
dt { font-weight: 700; color: var(--ochre); text-align: right }

.help { width: min(38rem, 94vw); max-width: none }
.help h2 { outline: none }

.legend {
  display: flex;
  flex-wrap: wrap;
  justify-content: center;
  gap: 0 0.9rem;
  margin: 0.35rem 0 0;
  padding: 0;
  font-size: 0.85rem;
  color: var(--faded);
}

.legend li { display: flex; align-items: center; gap: 0.3rem; margin: 0 }
.legend i { width: 1.2rem }
.key-memory { border-top: 2px dashed var(--nile) }
.key-truth { border-top: 4px dotted var(--ink) }
.key-cord { height: 6px; background: #e9c887; border-block: 2px solid var(--ink) }

@media (width >= 1100px) and (width >= 68.75em) and ((height < 900px) or (height < 56.25em)) {
  .prologue { gap: 0.35rem; padding: 0.6rem 1rem; line-height: 1.2; --portrait: 2.8rem }
  .prologue button { padding-block: 0.4rem }
  .prologue dl { gap: 0.2rem 0.6rem; padding-block: 0.4rem }
  .prologue dt, .prologue dd { font-size: 0.93rem }
  .opening { font-size: 1.1rem }
}
