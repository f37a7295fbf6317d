.diary { max-width: 52rem; padding: 0.5rem 0 0; list-style: none }
.diary li { position: relative; display: grid; grid-template-columns: 3.4rem 1.9rem 1fr auto; align-items: start; gap: 0.7rem; margin: 0; padding-bottom: 1rem }
.diary li:not(:last-child)::before { content: ""; position: absolute; inset-block: 1.9rem 0; inset-inline-start: 5.05rem; border-inline-start: 1px solid var(--border) }
.diary li > div { display: grid; gap: 0.2rem; padding-top: 0.25rem; overflow-wrap: anywhere }
.diary time { padding-top: 0.3rem; color: var(--muted-foreground); font-size: 0.8rem; text-align: end }
.mark { display: grid; place-items: center; height: 1.9rem; border-radius: 50%; background: var(--secondary); color: var(--muted-foreground) }
.diary p { margin: 0 }
.headline { font-weight: 600 }
.news { display: flex; flex-wrap: wrap; align-items: center; gap: 0.2rem 0.5rem }
.why { padding-inline-start: 0.9rem; color: var(--muted-foreground); font-size: 0.85rem }
.struck p { color: var(--muted-foreground); text-decoration: line-through }

@media (width < 40rem) {
  .diary li > button { grid-column: 3; justify-self: start; margin-top: -0.25rem }
}
