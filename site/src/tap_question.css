.tap-question {
  display: grid;
  grid-template-columns: 2.25rem 1fr auto;
  align-items: center;
  gap: 0.6rem 0.9rem;
  padding-block: 0.8rem;
  border-bottom: 1px solid var(--border);
}

.tap-number { display: grid; place-items: center; height: 2.25rem; border: 2px solid var(--rival); border-radius: 50%; background: var(--secondary); font-weight: 600 }
.tap-number.ours { border-color: var(--brass); background: var(--bottle); color: #f9f1dc }
.asked { display: flex; flex-wrap: wrap; align-items: center; gap: 0.1rem 0.6rem; overflow-wrap: anywhere }
.asked strong { font: 600 1.15rem / 1.3 var(--font-heading) }
.asked small { flex-basis: 100%; color: var(--muted-foreground) }
.new-beer { grid-column: 2 / -1; display: grid; grid-template-columns: repeat(auto-fit, minmax(14rem, 1fr)); gap: 0.75rem }

/* The radio buttons are drawn as a row of buttons, which are easier to hit with one thumb. */
.answers { display: flex; flex-flow: row wrap; justify-content: end; gap: 0.3rem; width: 25rem; margin: 0 }
.answers label { position: relative; flex: 1 1 auto; display: flex; align-items: center; justify-content: center; min-height: 2.6rem; margin: 0; padding: 0 0.3rem; border: 1px solid var(--border); border-radius: var(--radius); background: var(--card); font-size: 0.85rem; white-space: nowrap }
.answers input { position: absolute; inset: 0; width: 100%; height: 100%; margin: 0; opacity: 0; cursor: pointer }
.answers label:has(:checked) { border-color: var(--primary); background: var(--selected); color: var(--primary-text); font-weight: 600 }
.answers label:has(:focus-visible) { outline: 2px solid var(--ring); outline-offset: 1px }
.answers :global(.field-error) { flex-basis: 100% }

@media (width < 60rem) {
  .tap-question { grid-template-columns: 2.25rem 1fr }
  .answers, .new-beer { grid-column: 1 / -1; width: auto }
}
