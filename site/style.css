@import "stet/look";

@palette { color: #9c3a24; gray: warm }

/* A tomb painter's pigments. Each view's own rules are in the sheet beside it. */
:root {
  --papyrus: #efe3c6;
  --sheet: #faf4e3;
  --ink: #2f2216; /* The same as in src/art/ink.stet. */
  --faded: #69553c;
  --rule: #cdb98e;
  --ochre: #9c3a24;
  --gold: #dda42f;
  --nile: #1f6483;
  --reed: #41692f;

  --background: var(--sheet);
  --card: var(--sheet);
  --popover: var(--sheet);
  --foreground: var(--ink);
  --muted: var(--papyrus);
  --muted-foreground: var(--faded);
  --border: var(--rule);
  --radius: 3px;
  --font-size: 16px;
  --font-sans: "Iowan Old Style", "Palatino Linotype", Palatino, "Book Antiqua", "Liberation Serif", serif;
  --font-heading: var(--font-sans);
}

body {
  min-height: 100vh;
  line-height: 1.35;
  background:
    repeating-linear-gradient(0deg, #8a6a2a08 0 1px, transparent 1px 5px),
    repeating-linear-gradient(90deg, #8a6a2a07 0 2px, transparent 2px 13px),
    var(--papyrus);
}

/* The block border that runs along the top of a painted wall. */
body::before {
  content: "";
  display: block;
  height: 8px;
  border-bottom: 1px solid var(--ink);
  background:
    repeating-linear-gradient(90deg, transparent 0 25px, var(--ink) 0 26px, var(--sheet) 0 29px, var(--ink) 0 30px),
    repeating-linear-gradient(90deg, var(--nile) 0 30px, var(--ochre) 0 60px, var(--reed) 0 90px, var(--gold) 0 120px);
}

h1, h2, h3, p { margin: 0 }

h2 {
  margin-bottom: 0.3rem;
  font-size: 1.1rem;
  font-variant: small-caps;
  letter-spacing: 0.05em;
  color: var(--ochre);

  small { margin-left: 0.3rem; font: italic 0.9rem var(--font-sans); letter-spacing: 0; color: var(--faded) }
}

button:where(:not(.primary, .plain, .ghost, .link, .danger, [role=tab], th *)) {
  color: var(--ink);
  background: var(--sheet);
  border: 1px solid var(--faded);

  &:hover:enabled { background: #f6e2ae }
}

/* A row of equal buttons, of which one is chosen: the households, the boundaries or the quarrels. */
.choices { display: grid; grid-auto-flow: column; grid-auto-columns: minmax(0, 1fr) }

.choices button {
  display: grid;
  gap: 0;
  place-content: space-between center;
  justify-items: center;
  font-size: 0.92rem;
  line-height: 1.15;
  text-align: center;
  border-bottom: 2px solid transparent;
}

.choices button:hover { background: var(--papyrus) }
.choices [aria-pressed="true"] { background: var(--papyrus); border-color: var(--ochre) }

/* What a villager says. The view gives the border the speaker's color. */
blockquote { margin: 0; padding-left: 0.7rem; border-left: 4px solid; color: var(--ink) }

/* Each sentence of the question before sealing stands apart. */
dialog.confirm p { white-space: pre-line }

/* A question opens with the focus on an answer. Its answers stay in view, so that it doesn't have
   to scroll down to them. */
dialog :is(footer, .confirm-buttons) {
  position: sticky;
  bottom: 0;
  background: var(--sheet);
  box-shadow: 0 0.5rem 0 1rem var(--sheet);
}

/* A field that takes the focus has to scroll clear of those answers, which cover about 5rem with
   their shadow and the dialog's padding. */
dialog input { scroll-margin-bottom: 6rem }

@media (prefers-reduced-motion: reduce) {
  * { animation: none !important; transition: none !important }
}
