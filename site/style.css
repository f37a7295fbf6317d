@import "stet/look";

/* Bottle green on warm paper. The build works out the rest of the colors from this one. */
@palette { color: #1f5c45; gray: warm }

:root {
  --font-heading: "Iowan Old Style", "Palatino Linotype", Palatino, Georgia, serif;
  --radius: 0.6rem;
  --bottle: #14352a;
  --brass: #e3b04b;
  --rival: light-dark(#a8a29b, #6f6a64);
}

h1 { font-size: 1.9rem }
h2 { font: 600 1.3rem / 1.25 var(--font-heading) }
.flow > section { border-color: var(--border); border-block-start-width: 1px }
.empty { padding-block: 1.5rem }
.brand { font-family: var(--font-heading); font-size: 1.1rem }
.brand svg { background: var(--bottle); color: var(--brass) }
.shell > header > .row > button { max-width: 100%; height: auto }
.my-name { min-width: 0; white-space: normal; overflow-wrap: anywhere; text-align: start }
.columns.top { --gap: 2rem; --column-width: 20rem; align-items: start }
dialog form > p, form.card > p { margin: 0 }
[role=tabpanel] > .aside { margin-top: 0.6rem }
footer .start { margin-inline-end: auto }
.aside { display: block; color: var(--muted-foreground); overflow-wrap: anywhere }
.note { white-space: pre-line; overflow-wrap: anywhere; max-width: 46rem }

/* Before signing in */
.doorway { display: grid; grid-template-columns: 1fr 1fr; min-height: 100dvh }
.doorway > aside { display: grid; align-content: center; gap: 1rem; padding: clamp(1.5rem, 6vw, 6rem); background: var(--bottle); color: #f6efdd }
.doorway > aside svg { width: 3.5rem; height: 3.5rem; color: var(--brass) }
.doorway > aside strong { font: 600 clamp(2rem, 4.5vw, 3.5rem) / 1.05 var(--font-heading) }
.doorway > aside p { max-width: 26rem; font-size: 1.15rem }
.doorway > main { place-self: center; width: min(100%, 27rem); padding: 1.5rem }

@media (width < 46rem) {
  .doorway { grid-template-columns: 1fr; align-content: start }
}

.sign-in { width: 100%; max-width: 24rem; margin-inline: auto }
.signed-out { visibility: hidden }
.sign-in-again { width: 26rem; border: 0; background: none; box-shadow: none }
.sign-in-again[open] { display: grid; gap: 1rem }
.sign-in-again > .row { order: -1 }
.sign-in-again::backdrop { background: var(--background) }

/* What counts */
.rules { display: grid; gap: 1.5rem; padding: 0; list-style: none; counter-reset: rule }
.rules.card { padding: 1.75rem }
.rules li { display: grid; grid-template-columns: 2.75rem 1fr; margin: 0; color: var(--muted-foreground) }
.rules li::before { counter-increment: rule; content: counter(rule); grid-row: span 2; font: 600 2rem / 1.2 var(--font-heading); color: var(--warning-mark) }
.rules strong { font: 600 1.2rem / 1.4 var(--font-heading); color: var(--foreground) }

/* A pub's taps */
.bar { display: grid; grid-template-columns: repeat(auto-fill, minmax(10rem, 1fr)); gap: 1.25rem 0.75rem; padding: 0.5rem 0 0; list-style: none }
.whose { margin-top: 0.3rem }
.pair { display: grid; grid-template-columns: 6rem 1fr; gap: 0.75rem }
.bar dialog { text-align: start; font-size: var(--font-size) }
.choices { display: grid; gap: 0.4rem }
.choices label { padding: 0.6rem 0.75rem; border: 1px solid var(--border); border-radius: var(--radius); cursor: pointer }
.choices label:has(:checked) { border-color: var(--primary); background: var(--selected) }

/* A list of pubs to call at */
.errands:empty, .errands .row:empty { display: none }
.errands > li { flex-wrap: wrap; align-items: center }
.errands > li > div { flex: 1 1 16rem }
.errands small { white-space: pre-line; overflow-wrap: anywhere }
.errands div > a { color: inherit; font: 600 1.05rem / 1.4 var(--font-heading); text-decoration: none }
.errands div > a:hover { text-decoration: underline }
