.welcome {
  display: grid;
  gap: 3rem;
  align-content: center;
  align-items: center;
  max-width: 62rem;
  min-height: 100dvh;
  margin-inline: auto;
  padding: 2rem 1.25rem;
}
.name { color: var(--primary-text); font-weight: 600 }
h1 { font-size: clamp(2rem, 5vw, 3.25rem); line-height: 1.1 }

.guide {
  display: grid;
  grid-column: 1 / -1;
  grid-template-columns: repeat(auto-fit, minmax(14rem, 1fr));
  gap: 1rem 2rem;
}
.guide > div { padding-top: .75rem; border-top: 2px solid var(--border) }
dt { display: flex; gap: .5rem; align-items: center; color: var(--primary-text); font-weight: 600 }
dd { margin: .25rem 0 0; color: var(--muted-foreground) }

@media (min-width: 48rem) {
  .welcome { grid-template-columns: 1fr 24rem }
}
