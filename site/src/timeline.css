.timeline { --names: 6.5rem; margin: 1.75rem 0; print-color-adjust: exact }
.chart { position: relative; padding: 1.5rem 0.5rem 1.4rem 0 }

.calendar {
  position: absolute;
  inset: 0 0.5rem 0 var(--names);
  color: var(--muted-foreground);
  font-size: 0.8em;
}

.month, .today { position: absolute; padding-left: 0.35rem; white-space: nowrap }
.month { top: 0; bottom: 1.4rem; border-left: 1px solid var(--border) }

.today {
  top: 1.3rem;
  bottom: 0;
  display: flex;
  align-items: end;
  border-left: 2px solid var(--primary-text);
  color: var(--primary-text);
  font-weight: 600;
}

.band { position: absolute; top: 1.5rem; bottom: 1.4rem; min-width: 2px }
.band.holiday { background: light-dark(#5b8c9a2e, #5b8c9a47) }

.band.shutdown {
  background: repeating-linear-gradient(135deg, #c2413a42 0 4px, #c2413a1a 4px 8px);
}

.closure {
  position: relative;
  margin-left: var(--names);
  color: var(--muted-foreground);
  font-size: 0.8em;
  overflow-wrap: anywhere;
}

.closure > div { padding: 0.1rem 0.35rem }
.closure strong { color: var(--foreground); font-weight: 550 }
.closure.on-right { text-align: right }

.line {
  display: grid;
  grid-template-columns: var(--names) minmax(0, 1fr);
  align-items: center;
  border-top: 1px solid var(--border);
}

.name { font-weight: 550; line-height: 1.25 }
.name small { display: block; color: var(--muted-foreground); font-weight: 400 }
.track { position: relative; height: 2.9rem }
.track > * { position: absolute; top: 50%; translate: 0 -50% }

.bar {
  container-type: inline-size;
  min-width: 4px;
  height: 1.5rem;
  border-radius: 4px;
  background: light-dark(#e2cba6, #6b5636);
  font-size: 0.82em;
  font-weight: 550;
  line-height: 1.5rem;
  white-space: nowrap;
}

.bar > span { padding-left: 0.45rem }
@container (width < 3.4rem) { .bar > span { display: none } }
@media (prefers-reduced-motion: no-preference) { .bar { transition: left 250ms, width 250ms } }

.bar.drying { background: var(--primary); color: var(--primary-foreground) }
.bar.moved { background: light-dark(#f0b45c, #8d5f1c) }

.was { height: 4px; border-radius: 2px; background: var(--input) }
.track > .was { top: 88% }
.slack { border-top: 2px dotted var(--input) }

.deadline {
  width: 9px;
  height: 9px;
  rotate: 45deg;
  background: var(--foreground);
  outline: 2px solid var(--background);
}

.deadline.missed { background: var(--destructive) }
.track > .deadline { translate: -50% -50% }

/* A missed deadline can fall within its bar, so it sits above the words there. */
.track > .deadline.missed { top: 0.3rem }

figcaption {
  display: flex;
  flex-wrap: wrap;
  justify-content: end;
  gap: 0 1.25rem;
  color: var(--muted-foreground);
  font-size: 0.8em;
}

figcaption i { display: inline-block; margin-right: 0.5rem }
figcaption .was { width: 1.25rem; vertical-align: middle }
