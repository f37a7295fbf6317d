.mini-bar { display: inline-flex; flex-wrap: wrap; gap: 3px; max-width: 16rem; vertical-align: middle; print-color-adjust: exact }
.mini-bar span { width: 0.8rem; height: 1.05rem; border: 1.5px dashed var(--rival); border-radius: 0.15rem 0.15rem 0.4rem 0.4rem }
.mini-bar [data-pouring="rivals"] { border-style: solid; background: var(--secondary) }
.mini-bar [data-pouring="ours"] { border: 1.5px solid var(--brass); background: light-dark(#1f6b4d, #4fb389) }
