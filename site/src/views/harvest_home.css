.ending {
  display: grid;
  gap: 0.5rem;
  padding: 0.8rem 1rem;
  background: var(--sheet);
  border: 1px solid var(--faded);
  animation: unroll 1s;
}

h2 {
  margin: 0;
  font-size: 1.7rem;
  font-weight: 400;
  text-align: center;
  outline: none;

  /* This takes the focus, which scrolls it into view. In a narrow window the calendar sticks to the
     top and covers about 2.5rem, so this leaves room for that and for the ending's own border. */
  scroll-margin-top: 5rem;
}

.tale { font-style: italic }
footer { display: flex; justify-content: space-between }
.reckoning { padding: 0.4rem 0; border-block: 1px solid var(--rule); font-size: 0.93rem }
.gifts { font-size: 0.93rem; font-weight: 700; color: var(--reed) }
ul { display: grid; gap: 0.25rem; margin: 0; padding: 0; --portrait: 2.1rem }

li {
  display: flex;
  align-items: center;
  gap: 0.6rem;
  margin: 0;
  font-size: 0.93rem;
  line-height: 1.2;
}

.aftermath { padding: 0.3rem 0; border-block: 1px solid var(--rule); font-size: 0.93rem }
.aftermath p { padding-left: 1rem; text-indent: -1rem }
.aftermath p::first-letter { text-transform: uppercase }

@keyframes unroll { from { opacity: 0; translate: 0 1rem } }

@media (width >= 1100px) and (width >= 68.75em) and ((height < 900px) or (height < 56.25em)) {
  .ending { gap: 0.3rem; padding-block: 0.4rem; line-height: 1.2 }
  h2 { font-size: 1.4rem }
  .tale { font-size: 0.95rem }
  .reckoning { padding-block: 0.2rem }
  ul { gap: 0.1rem; --portrait: 1.9rem }
  li { line-height: 1.1 }
}

/* Here the ending may have to scroll, to keep the ledger in view. It fades out behind its button. */
@media screen and (width >= 1100px) and (width >= 68.75em) and (height >= 720px) and (height >= 45em) {
  .ending { padding-bottom: 0 }

  footer {
    position: sticky;
    bottom: 0;
    margin-top: -0.3rem;
    padding: 0.8rem 0 0.4rem;
    background: linear-gradient(transparent, var(--sheet) 0.8rem);
  }

  footer::after {
    content: "More below ↓" / "";
    font-style: italic;
    opacity: 0;
    animation: read-on linear both;
    animation-timeline: scroll();
  }
}

@keyframes read-on { 0%, 85% { opacity: 1 } }
