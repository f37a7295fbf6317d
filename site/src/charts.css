[data-upshot="counted"] { --tone: light-dark(#1f6b4d, #4fb389) }
[data-upshot="waiting"] { --tone: light-dark(#6c9fd1, #6c9fd1) }
[data-upshot="swapped"] { --tone: var(--rival) }
[data-upshot="filled"] { --tone: light-dark(#d8d3cb, #4a4641) }
[data-upshot="moved"] { --tone: light-dark(#a48fc4, #8f7bb0) }
[data-upshot="lapsed"] { --tone: var(--brass) }
[data-upshot="lost"] { --tone: light-dark(#b8452f, #e07a66) }

.upshot-bar { display: flex; gap: 2px; height: 1.75rem; border-radius: 0.4rem; overflow: hidden; print-color-adjust: exact }
.upshot-bar span { background: var(--tone) }
.legend { display: grid; gap: 0.35rem; padding: 0; list-style: none }
.legend li { display: grid; grid-template-columns: 0.7rem 2rem 1fr; align-items: baseline; gap: 0.5rem; margin: 0 }
.legend li::before { content: ""; height: 0.7rem; border-radius: 0.2rem; background: var(--tone) }
.legend b { text-align: end; font-variant-numeric: tabular-nums }
.legend small { color: var(--muted-foreground) }

.months { flex: 1; display: grid; grid-template-columns: repeat(12, minmax(0, 1fr)); min-height: 12.5rem; padding: 1.1rem 0 0; list-style: none; print-color-adjust: exact }
.months li { display: flex; flex-direction: column; margin: 0; text-align: center }
.months div { position: relative; flex-basis: 0 }
.months span { position: absolute; inset-inline: 18% }
.months b { position: absolute; inset-inline: -0.5rem; font-size: 0.75rem }
.months small { margin-top: 1.3rem; color: var(--muted-foreground); font-size: 0.68rem }
.up { border-bottom: 1px solid var(--input) }
.up span { bottom: 0; border-radius: 0.2rem 0.2rem 0 0; background: light-dark(#1f6b4d, #4fb389) }
.up b { bottom: 100% }
.down span { top: 0; border-radius: 0 0 0.2rem 0.2rem; background: light-dark(#b8452f, #e07a66) }
.down b { top: 100% }
