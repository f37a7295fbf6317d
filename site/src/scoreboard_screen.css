.headline {
  display: grid;
  grid-template-columns: 1.7fr repeat(4, 1fr);
  align-items: end;
  gap: 1.25rem;
  padding: 1.5rem 1.75rem;
  border-block-end: 4px solid var(--brass);
  border-radius: var(--radius);
  background: var(--bottle);
  color: #f9f1dc;
  print-color-adjust: exact;
}

.headline > div { display: flex; flex-direction: column-reverse; gap: 0.3rem }
.headline dt { color: #c9d6c9; font-size: 0.85rem }
.headline dd { margin: 0; font: 600 2rem / 1 var(--font-heading); white-space: nowrap }
.headline dd small { display: inline; color: #c9d6c9; font-size: 1rem; font-weight: 400 }
.net dd { color: var(--brass); font-size: 4.5rem }
.net dt { color: inherit; font-size: 1rem }
.panels { display: grid; grid-template-columns: repeat(auto-fit, minmax(min(100%, 22rem), 1fr)); gap: 1rem }

@media (width < 64rem) {
  .headline { grid-template-columns: 1fr 1fr; padding: 1.25rem }
  .net { grid-column: 1 / -1 }
}
