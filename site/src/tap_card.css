.tap {
  --fill: var(--secondary);
  --ink: var(--foreground);
  --rim: var(--rival);
  display: grid;
  grid-template-rows: auto auto 1fr;
  justify-items: center;
  margin: 0;
}

.tap[data-holder="us"] { --fill: var(--bottle); --ink: #f9f1dc; --rim: var(--brass) }
.tap[data-holder="nobody"] { --fill: var(--background); --ink: var(--muted-foreground); --rim: var(--border) }
.tap[data-holder="nobody"] .clip { border-style: dashed }

.handle {
  width: 1.1rem;
  height: 2.4rem;
  border-radius: 0.55rem 0.55rem 0 0;
  background: linear-gradient(var(--rim) 0 20%, light-dark(#2b211b, #6b5647) 20% 82%, var(--rim) 82%);
  clip-path: polygon(0 0, 100% 0, 76% 100%, 24% 100%);
}

.clip {
  display: grid;
  align-content: center;
  gap: 0.15rem;
  width: 86%;
  min-height: 6.25rem;
  padding: 0.6rem 0.7rem 1rem;
  border: 3px solid var(--rim);
  border-radius: 1rem 1rem 50% 50% / 1rem 1rem 45% 45%;
  background: var(--fill);
  color: var(--ink);
  text-align: center;
  overflow-wrap: anywhere;
  z-index: 1;
}

.clip strong { font: 600 1.1rem / 1.15 var(--font-heading) }
.clip small { color: inherit; font-size: 0.7rem; letter-spacing: 0.06em; text-transform: uppercase }

.facts {
  position: relative;
  display: flex;
  flex-direction: column;
  align-items: center;
  gap: 0.4rem;
  width: 100%;
  margin-top: -2rem;
  padding: 2.6rem 0.6rem 0.75rem;
  border: 1px solid var(--border);
  border-radius: var(--radius);
  background: var(--card);
  font-size: 0.85rem;
  text-align: center;
}

.edit { position: absolute; inset-block-start: 2.2rem; inset-inline-end: 0.1rem; color: var(--input) }
.edit:hover { color: var(--foreground) }
.facts h3 { padding-inline: 1.3rem; font: 600 0.9rem / 1.3 var(--font-sans); overflow-wrap: anywhere }
.facts h3 small { color: var(--muted-foreground); font-weight: 400 }
.pitching { display: grid; justify-items: center; gap: 0.4rem; margin-top: auto; padding-top: 0.2rem }
.open-pitch { color: var(--muted-foreground); overflow-wrap: anywhere }
.open-pitch b { color: var(--foreground) }
