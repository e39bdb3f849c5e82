h1 { outline: none; scroll-margin-top: 12rem }

.sections { display: flex; gap: clamp(1rem, 3vw, 1.75rem); margin-block: 1rem 1.75rem; overflow-x: auto; box-shadow: inset 0 -1px var(--border) }
.sections a {
  padding-block: .5rem;
  border-bottom: 2px solid transparent;
  color: var(--muted-foreground);
  font-weight: 500;
  text-decoration: none;
  white-space: nowrap;
  outline-offset: -2px;
}
.sections a:hover { color: var(--foreground) }
.sections a[aria-current] { border-color: var(--primary); color: var(--foreground) }

@media print {
  .sections { display: none }
}
