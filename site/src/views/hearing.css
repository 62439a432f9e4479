.doors { margin-bottom: 0.5rem; --portrait: 2.8rem }

.doors button {
  padding: 0.3rem 0 0.1rem;
  font-size: 0.85rem;
  line-height: inherit;
  white-space: nowrap;
}

.visit { display: grid; gap: 0.4rem }
header, footer { display: flex; flex-wrap: wrap; align-items: center; gap: 0.3rem 0.6rem }
h3, .memory { margin-right: auto }
h3 { font-size: 1.15rem }
.muted { font-size: 0.93rem }

.reasons { margin: 0 0 0.4rem; padding: 0 }
.reasons li { display: flex; justify-content: space-between; gap: 1rem }
