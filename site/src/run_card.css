.run {
  display: grid;
  grid-template: "drawing header" auto "drawing lots" 1fr / 12rem minmax(0, 1fr);
  gap: 0.75rem 2rem;
  scroll-margin-top: 5rem;
}

.drawing { grid-area: drawing }

header {
  grid-area: header;
  display: flex;
  flex-wrap: wrap;
  align-items: start;
  justify-content: space-between;
  gap: 0.5rem;
  margin: 0;
}

h2 {
  display: inline;
  margin-inline-end: 0.6rem;
  font: 700 1.4rem var(--font-heading);
  vertical-align: middle;
}

.when { margin: 0.2rem 0 0; color: var(--muted-foreground) }
.shutdown { margin: 0.2rem 0 0; overflow-wrap: anywhere }

ul { grid-area: lots; margin: 0; padding: 0; list-style: none }
li { border-top: 1px solid var(--border) }
li.muted { padding-top: 0.75rem }

li > a {
  display: flex;
  justify-content: space-between;
  gap: 1rem;
  padding: 0.5rem 0.25rem;
  color: inherit;
  text-decoration: none;
}

li > a:hover { background: var(--muted) }
li small { display: block; color: var(--muted-foreground) }

.what { overflow-wrap: anywhere }
.what strong { font-weight: 550 }
.what .badge { margin-inline-start: 0.5rem }
.what small { padding-inline-start: 1.1rem }
.needed { text-align: end; white-space: nowrap }

@media (max-width: 40rem) {
  .run { grid-template: "header" "drawing" "lots" / minmax(0, 1fr) }
  .drawing { width: 12rem; justify-self: center }
}
