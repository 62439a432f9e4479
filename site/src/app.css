/* The layout has three kinds of window, which the views' sheets ask about too:

     narrow   under 1100 pixels wide, so there's no room for three columns
     roomy    at least 1100 by 720, so the whole ledger can stay in view
     low      at least 1100 wide but under 900 high, so the desk closes up

   The side columns grow with the browser's font, so these limits grow too. That's why each is given
   in both pixels and ems, which are equal at font size 16. Joining them with max() would send every
   page test to Chromium.

   Each sheet has to spell a query out, so change every copy together. A sheet styles only its own
   view, a query can't read a variable, and the build doesn't expand @custom-media. */
main {
  display: grid;
  grid-template:
    "title title calendar" auto
    "plates map desk" 1fr
    / minmax(11rem, 1fr) minmax(0, max(28rem, (100vh - 7rem) * 8 / 9)) minmax(31rem, 2.1fr);
  gap: 0.7rem 1.3rem;
  align-items: start;
  max-width: 112rem;
  margin: 0 auto;
  background: none;
  padding: 0.7rem 1.3rem 1rem;
}

.map { grid-area: map; position: sticky; top: 0.7rem }
.desk { grid-area: desk; display: grid; grid-template-columns: minmax(0, 1fr); gap: 0.6rem }
.frame { border: 2px solid var(--ink); box-shadow: 0 3px 14px #4a2f1240 }

/* The ledger stays in view, and what's above it scrolls if it has to. In a lower window than this,
   that would hide the buttons. */
@media screen and (width >= 1100px) and (width >= 68.75em) and (height >= 720px) and (height >= 45em) {
  main {
    height: calc(100dvh - 8px);
    grid-template-rows: auto minmax(0, 1fr);
    padding-bottom: 0.4rem;
  }

  .desk { display: flex; flex-direction: column; max-height: 100% }
  .desk > :global(*) { flex: none }

  .desk > :global(:is(.prologue, .workbench, .ending)) {
    flex-shrink: 1;
    grid-auto-rows: max-content;
    overflow: auto;
    scrollbar-width: thin;
  }
}

/* In a low window, the desk and each view on it close up, so that they seldom have to scroll. */
@media (width >= 1100px) and (width >= 68.75em) and ((height < 900px) or (height < 56.25em)) {
  .desk { gap: 0.3rem }
}

@media (width < 1100px), (width < 68.75em) {
  main {
    grid-template: "title title" "calendar calendar" "map desk" "plates desk" 1fr / minmax(0, 1fr) minmax(0, 1fr);
  }

  .map { position: static }
}

/* A laptop has two columns only if its font is large, and then the desk needs the wider one. */
@media (1100px <= width < 68.75em) {
  main { grid-template-columns: minmax(0, 2fr) minmax(0, 3fr) }
}

@media (width < 800px) {
  main {
    grid-template: "title" "calendar" "map" "plates" "desk" / minmax(0, 1fr);
    padding-inline: 0.7rem;
  }

  /* A swipe on the map is kept for the rope, so leave room to scroll beside it or below it. */
  .frame { max-width: max(100% - 7rem, (100svh - 8rem) * 8 / 9); margin-inline: auto }
}
