.board { display: grid; gap: 2rem; align-items: center }
.delegates { display: grid; gap: 1rem; overflow-wrap: anywhere }
.delegates > div { display: flex; flex-wrap: wrap; gap: .15rem 1.5rem }
dt { display: flex; width: 100%; gap: .5rem; align-items: center; color: var(--muted-foreground) }
dd { margin: 0; font: 600 1.3rem/1.35 var(--font-heading) }
.remark { max-width: none }

.list-card > .ranking { gap: .9rem; padding: 0 }
.ranking li { display: grid; grid-template-columns: 1fr auto; gap: .25rem .5rem; align-items: start }
.score { display: grid; color: var(--muted-foreground); line-height: 1.3; text-align: end }
.score small { color: inherit }
.bar { grid-column: 1 / -1; height: .35rem; border-radius: 2px; background: var(--tint); opacity: .3; print-color-adjust: exact }
.elected .score { color: var(--tint) }
.elected .bar { opacity: 1 }

@media (min-width: 44rem) {
  .board { grid-template-columns: 2fr 3fr }
}

@media print {
  button { display: none }
}
