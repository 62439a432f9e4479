.hint { margin-bottom: 0.4rem; font-size: 0.93rem; font-style: italic; color: var(--faded) }
ul { margin: 0; padding: 0 }

li {
  display: flex;
  justify-content: space-between;
  align-items: center;
  gap: 0.5rem;
  min-height: 2.9rem;
  margin: 0;
  border-top: 1px solid var(--rule);
}

b { margin-right: 0.5rem }
small { font-size: 0.9rem }
.progress { display: inline-block; color: var(--ink) }
.witnesses { display: block; color: var(--faded) }

@media (width >= 1100px) and (width >= 68.75em) and ((height < 900px) or (height < 56.25em)) {
  li { min-height: 2.5rem }
}
