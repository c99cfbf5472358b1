@import "stet/look";

@palette { color: #b4500f; gray: warm }

:root { --font-heading: "Iowan Old Style", Charter, "Palatino Linotype", Georgia, serif }

/* Each kind of board keeps one color wherever it's shown. */
.wood-1 { --wood: #dfae4f }
.wood-2 { --wood: #7f9f68 }
.wood-3 { --wood: #a9642f }
.wood-4 { --wood: #7d5a78 }
.wood-5 { --wood: #d9806a }
.wood-6 { --wood: #5b8c9a }
.wood-7 { --wood: #a63d40 }
.wood-0 { --wood: #9a927f }

.kind::before {
  content: "";
  display: inline-block;
  width: 0.75em;
  height: 0.75em;
  margin-inline-end: 0.5em;
  border-radius: 2px;
  background: var(--wood);
}

.days-bar { width: min(22rem, 25vw) }
.days-bar > div { height: 0.6rem; border-radius: 2px; background: var(--wood) }

.account > span:last-child { max-width: 10rem; overflow: hidden; text-overflow: ellipsis }
.alert { max-width: none }
.in-run { margin-inline-end: 0.75rem }
.hint { display: block; margin-top: 0.3rem; color: var(--muted-foreground) }
.short-form { max-width: 28rem }
.with-aside { display: grid; gap: 2rem; align-items: start }
@media (min-width: 56rem) { .with-aside { grid-template-columns: 20rem minmax(0, 1fr) } }
.form-dialog { width: 30rem }

.sign-in { width: 100%; max-width: 24rem; margin-inline: auto }
main > .sign-in { margin-top: 10vh }
.signed-out { visibility: hidden }
.sign-in-again { width: 26rem; border: 0; background: none; box-shadow: none }
.sign-in-again[open] { display: grid; gap: 1rem }
.sign-in-again > .row { order: -1 }
.sign-in-again::backdrop { background: var(--background) }
