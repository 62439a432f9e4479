.workbench { background: var(--sheet); border: 1px solid var(--faded) }
.workbench :global([role="tablist"]) { gap: 0; padding: 0 }
.workbench :global([role="tab"]) { flex: 1; justify-content: center; padding-inline: 0.2rem }
.workbench :global([aria-selected="true"]) { color: var(--ochre); font-weight: 700 }
.panel { display: block; min-height: 20.8rem; margin: 0; padding: 0.6rem 0.9rem 0.7rem }

/* A narrow desk has room for the tabs' names alone. */
@media (width < 520px), (800px <= width < 1100px), (800px <= width < 68.75em) {
  .workbench :global([role="tab"] svg) { display: none }
}

@media (width < 430px) {
  .panel { padding-inline: 0.6rem }
}

@media (width >= 1100px) and (width >= 68.75em) and ((height < 900px) or (height < 56.25em)) {
  .workbench :global([role="tab"]) { min-height: 0; height: 2rem; padding-block: 0 }
  .panel { min-height: 17.5rem; padding-block: 0.4rem; line-height: 1.2 }
}
