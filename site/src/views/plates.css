.plates { grid-area: plates }
.shelf {
  display: grid;
  grid-template-columns: repeat(auto-fill, minmax(8.5rem, 1fr));
  grid-auto-rows: max-content;
  gap: 0.6rem;
  max-height: calc(100vh - 7.4rem);
  padding: 3px;
  overflow: auto;
  scrollbar-width: thin;
}

.thumbnail, figure {
  background: var(--sheet);
  border: 1px solid var(--faded);
  box-shadow: inset 0 0 0 3px var(--sheet), inset 0 0 0 4px var(--rule);
}

.thumbnail {
  position: relative;
  display: grid;
  gap: 0;
  justify-items: center;
  padding: 0.6rem;
  text-align: center;
  white-space: normal;
  line-height: 1.15;
}

.thumbnail:hover { background: #fffcf2 }
.thumbnail:has(.new) { animation: arrive 0.6s }
.thumbnail :global(svg) { width: 100%; max-width: 8.5rem; height: auto }
.thumbnail i { font-size: 0.8rem; color: var(--faded) }
.numeral, .new { position: absolute; top: 0.5rem; font-size: 0.78rem }
.numeral { left: 0.6rem; color: var(--faded) }
.new { right: 0.5rem; padding: 0 0.35rem 0.1rem; color: white; background: var(--ochre) }

.blank {
  padding: 1.6rem 0.8rem;
  border: 1px dashed var(--faded);
  color: var(--faded);
  font-style: italic;
  text-align: center;
}

.plate { width: min(52rem, 94vw); max-width: none }

.spread {
  display: grid;
  grid-template-columns: repeat(auto-fit, minmax(15rem, 1fr));
  gap: 1.6rem;
  align-items: center;
  outline: none;

  /* This takes the focus, which would scroll the dialog's 24 pixels of padding out of view. Any
     margin that's larger keeps the plate at its top. */
  scroll-margin-top: 3rem;
}

figure { margin: 0; padding: 1rem }
figure ol { margin: 0.4rem 0 0; padding-left: 2rem; list-style: lower-alpha; font-size: 0.95rem }
li::marker { color: var(--ochre); font-style: italic }
h3 { font-size: 1.9rem; font-weight: 400; color: var(--ochre) }
.note { font-size: 1.15rem; line-height: 1.5 }
.found { padding-top: 0.7rem; border-top: 1px solid var(--rule); color: var(--faded) }

@keyframes arrive { from { opacity: 0; translate: 0 -1rem } }

/* This limit doesn't follow the font, so that nothing scrolls sideways on a laptop. */
@media (width < 1100px) {
  .shelf { grid-template-columns: none; grid-auto-flow: column; grid-auto-columns: 9.5rem }
}

/* Here the shelf is between the map and the desk, so it lies low, to keep the rope's sliders near
   the map. */
@media (width < 800px) {
  .shelf { grid-auto-columns: 10.5rem }

  .thumbnail {
    grid-template-columns: 3.6rem minmax(0, 1fr);
    gap: 0.3rem;
    place-items: center start;
    padding: 0.5rem;
    font-size: 0.9rem;
    text-align: left;
  }

  .thumbnail b { padding-top: 1.1rem }
  .thumbnail i { display: none }
  .numeral { left: 4.4rem }
  .blank { padding: 0.5rem; font-size: 0.85rem; align-content: center }
}
