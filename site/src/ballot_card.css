.ballot-card {
  padding: clamp(.75rem, 3vw, 1.5rem);
  border: 1px solid var(--border);
  border-radius: 3px;
  background: light-dark(#fffdf5, #26241f);
  box-shadow: 0 1px 2px #0001, 0 10px 24px -12px #0004;
}
header { margin: 0; padding-bottom: .75rem; border-bottom: 3px double var(--muted-foreground) }
ol, ul { margin: 0; padding: 0; list-style: none }
ol > li {
  display: flex;
  gap: .5rem;
  align-items: center;
  min-height: 3.6rem;
  margin: 0;
  border-bottom: 1px dotted var(--muted-foreground);
}
.line-number { min-width: 1.25rem; color: var(--muted-foreground); font-size: .8rem }
.line { display: grid; flex: 1; min-width: 0; padding-block: .25rem; line-height: 1.3; overflow-wrap: anywhere }
.buttons { display: flex; gap: .25rem; align-items: center }
del { color: var(--muted-foreground); text-decoration: line-through 2px var(--destructive) }

/* What the voter adds looks like a pen's work. */
.written { display: flex; gap: .5rem; align-items: center }
.written .name { color: light-dark(#1a3fb0, #a5bdff); font: italic 1.25rem/1.2 var(--font-heading) }

.breakdown { display: grid; gap: .4rem }
.blocks { display: flex; gap: 2px; height: .6rem }
.blocks span { flex: 1; border-radius: 2px; background: var(--tint, var(--border)) }
ul { display: flex; flex-wrap: wrap; gap: 0 1rem; font-size: .85rem; font-weight: 600 }
ul > li { margin: 0; color: var(--tint, var(--muted-foreground)) }
