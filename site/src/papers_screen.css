.ballot-paper { max-width: 17cm; overflow-wrap: anywhere }
.ballot-paper > * { margin: 0 0 .75rem; max-width: none }
ul { padding-inline-start: 1.25rem; font-size: .9rem }
h3 { margin-block: 1.25rem 0; padding-bottom: .5rem; border-bottom: 3px double; font: 600 1.3rem/1.2 var(--font-heading); break-after: avoid }
ol { padding: 0; list-style: none }
ol > li {
  display: grid;
  grid-template-columns: 2rem 1fr 1fr;
  gap: .5rem;
  align-items: center;
  min-height: 13mm;
  margin: 0;
  padding-block: 1.5mm;
  border-bottom: 1px solid var(--muted-foreground);
  break-inside: avoid;
}
.line-number { color: var(--muted-foreground); font-size: .8rem }
.room { align-self: stretch; border-inline-start: 1px dotted var(--muted-foreground) }

@media screen {
  .ballot-paper { margin-bottom: 1.5rem; padding: clamp(.75rem, 3vw, 2rem); border: 1px solid var(--border); background: var(--card) }
}

@media print {
  .controls { display: none }
  .ballot-paper + .ballot-paper { break-before: page }
}
