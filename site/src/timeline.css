.timeline { --names: 6.5rem; margin: 1.75rem 0; print-color-adjust: exact }
.chart { position: relative; padding: 1.5rem 0.5rem 1.4rem 0 }

.calendar {
  position: absolute;
  inset: 0 0.5rem 0 var(--names);
  color: var(--muted-foreground);
  font-size: 0.8em;
}

.month, .today { position: absolute; padding-left: 0.35rem; white-space: nowrap }
.month { top: 0; bottom: 1.4rem; border-left: 1px solid var(--border) }

/* The word is before its line, out of the way of the lines that lead to the closures' names. */
.today {
  top: 1.3rem;
  bottom: 0;
  display: flex;
  align-items: end;
  translate: calc(2px - 100%);
  padding-right: 0.35rem;
  border-right: 2px solid var(--primary-text);
  color: var(--primary-text);
  font-weight: 600;
}

.band { position: absolute; top: 1.5rem; bottom: 1.4rem; min-width: 2px }
.band.holiday { background: light-dark(#5b8c9a2e, #5b8c9a47) }

.band.shutdown {
  background: repeating-linear-gradient(135deg, #c2413a42 0 4px, #c2413a1a 4px 8px);
}

/* The first row reaches up past "Today" to the foot of the bands. */
.closures {
  display: grid;
  grid-template: 1.6rem / minmax(0, 1fr);
  margin: -1.4rem 0.5rem 0 var(--names);
  color: var(--muted-foreground);
  font-size: 0.8em;
  line-height: 1.3;
}

.closures > * { grid-column: 1 }
.closures > .holiday { --ink: #5b8c9a }
.closures > .shutdown { --ink: #c2413a }
.leader { position: relative; grid-row-start: 1 }
.leader > i { position: absolute; height: 100%; border-left: 1px solid var(--ink) }
.closure { padding-bottom: 0.4rem }
.closure strong { color: var(--foreground); font-weight: 550 }
.extent { min-width: 2px; height: 4px; margin-bottom: 0.1rem; background: var(--ink) }

/* Words start under their band. Near the edge, the space before them shrinks so that they fit. */
.words { display: flex }

.words > :last-child {
  position: relative;
  flex: none;
  max-width: 100%;
  background: var(--background);
  overflow-wrap: anywhere;
}

.line {
  display: grid;
  grid-template-columns: var(--names) minmax(0, 1fr);
  align-items: center;
  border-top: 1px solid var(--border);
}

.name { font-weight: 550; line-height: 1.25 }
.name small { display: block; color: var(--muted-foreground); font-weight: 400 }
.track { position: relative; height: 2.9rem }
.track > * { position: absolute; top: 50%; translate: 0 -50% }

.bar {
  container-type: inline-size;
  min-width: 4px;
  height: 1.5rem;
  border-radius: 4px;
  background: light-dark(#e2cba6, #6b5636);
  font-size: 0.82em;
  font-weight: 550;
  line-height: 1.5rem;
  white-space: nowrap;
}

.bar > span { padding-left: 0.45rem }
@container (width < 3.4rem) { .bar > span { display: none } }
@media (prefers-reduced-motion: no-preference) { .bar { transition: left 250ms, width 250ms } }

.bar.drying { background: var(--primary); color: var(--primary-foreground) }
.bar.moved { background: light-dark(#f0b45c, #8d5f1c) }

.was { height: 4px; border-radius: 2px; background: var(--input) }
.track > .was { top: 88% }
.slack { border-top: 2px dotted var(--input) }

.deadline {
  width: 9px;
  height: 9px;
  rotate: 45deg;
  background: var(--foreground);
  outline: 2px solid var(--background);
}

.deadline.missed { background: var(--destructive) }
.track > .deadline { translate: -50% -50% }

/* A missed deadline can fall within its bar, so it sits above the words there. */
.track > .deadline.missed { top: 0.3rem }

figcaption {
  display: flex;
  flex-wrap: wrap;
  justify-content: end;
  gap: 0 1.25rem;
  color: var(--muted-foreground);
  font-size: 0.8em;
}

figcaption i { display: inline-block; margin-right: 0.5rem }
figcaption .was { width: 1.25rem; vertical-align: middle }
