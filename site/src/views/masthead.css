header { grid-area: title; display: flex; flex-wrap: wrap; align-items: center; gap: 0 1rem }

hgroup {
  display: flex;
  flex-flow: row wrap;
  align-items: baseline;
  gap: 0 0.8rem;
  margin-right: auto;
}

h1 {
  font-size: clamp(1.5rem, 2.2vw, 2rem);
  font-weight: 400;
  letter-spacing: 0;
  color: var(--ochre);
}

hgroup p { font-style: italic; color: var(--faded) }

.calendar {
  grid-area: calendar;
  align-self: center;
  display: flex;
  align-items: center;
  gap: 0 clamp(0.7rem, 1.8vw, 1.6rem);
}

.calendar button { margin-left: auto }
.morning, .tasks { font-weight: 700; white-space: nowrap }
.morning { --bead: var(--gold) }
.tasks { --bead: var(--ochre) }
.beads { display: flex; gap: 2px }

.beads i {
  width: 9px;
  height: 9px;
  border: 1px solid var(--faded);
  border-radius: 5px;
  transition: background 0.4s;
}

.tasks i { width: 22px }
.beads .filled { background: var(--bead) }

@media (width < 1100px), (width < 68.75em) {
  .calendar {
    position: sticky;
    align-self: start;
    top: 0;
    z-index: 5;
    padding: 0.5rem 0;
    background: var(--papyrus);
    border-bottom: 1px solid var(--rule);
  }
}

@media (width < 430px) {
  .calendar, .calendar button { font-size: 0.9rem }
  .calendar button { padding-inline: 0.5rem }
  .morning i { width: 7px }
  .tasks i { width: 15px }
}
