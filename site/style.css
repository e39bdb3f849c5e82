@import "stet/look";

@palette { color: #24477f; gray: warm }

:root {
  --font-heading: "Iowan Old Style", "Palatino Linotype", Georgia, "Liberation Serif", serif;
  --font-size: 15px;
}

h2 { font-family: var(--font-heading); font-size: 1.45rem }
.stats { grid-template-columns: repeat(3, 1fr); margin-top: 2rem }
.steps > li { gap: .75rem; align-items: center }
.steps > li > svg { align-self: center; width: 1.5rem; height: 1.5rem }
.account { --gap: .5rem; color: inherit; text-decoration: none }
.pasted { min-height: 8rem; max-height: 40vh }
.short { max-width: 28rem }
.elections { display: grid; gap: 1rem; padding: 0; list-style: none }

.elections hgroup, .call-to-vote hgroup, .signatures hgroup { flex: 1 1 14rem; overflow-wrap: anywhere }
.elections h2 a { color: inherit }
.elections h2 a:not(:hover) { text-decoration: none }
.call-to-vote { --gap: 1rem; background: color-mix(in oklab, var(--primary) 7%, var(--card)) }
.call-to-vote > svg { width: 2.25rem; height: 2.25rem; color: var(--primary-text) }
.description { max-width: 46rem; white-space: pre-line; overflow-wrap: anywhere }

/* Each list has a color, which always comes with its name. */
.tint-0 { --tint: light-dark(#0f7173, #5cc8ca) }
.tint-1 { --tint: light-dark(#b4490f, #f5a067) }
.tint-2 { --tint: light-dark(#6a45b8, #b9a2f2) }
.tint-3 { --tint: light-dark(#b02563, #f48fb9) }
.tint-4 { --tint: light-dark(#477316, #a3cf6c) }
.tint-5 { --tint: light-dark(#1e62c0, #88b7f7) }
.tint-6 { --tint: light-dark(#806200, #e0c255) }
.tint-7 { --tint: light-dark(#52606f, #aebac7) }

.list-tag {
  flex: none;
  padding: .125rem .4rem;
  border-radius: .25rem;
  background: var(--tint);
  color: var(--background);
  font: 700 .72rem/1.4 var(--font-sans);
  letter-spacing: .04em;
  text-decoration: none;
  print-color-adjust: exact;
}
.list-heading { display: grid; gap: .4rem; overflow-wrap: anywhere }
.list-heading > *, .list-card > * { margin: 0 }
.list-heading h3 { font: 600 1.3rem/1.2 var(--font-heading) }
.list-cards { display: grid; grid-template-columns: repeat(auto-fit, minmax(15rem, 1fr)); gap: 1rem; margin-block: 1rem 2rem }
.list-card { display: flex; flex-direction: column; gap: .75rem; border-top: 4px solid var(--tint) }
.list-card > ol { display: grid; gap: .5rem; margin: 0; padding-inline-start: 1.5rem }
.list-card > ol > li::marker { color: var(--muted-foreground); font-size: .8rem }
.list-card > footer { margin-top: auto; padding-top: .5rem }
.list-card.blank { --tint: var(--border); border-style: solid dashed dashed; background: none; box-shadow: none }
.candidate { display: inline-grid; min-width: 0; line-height: 1.3; overflow-wrap: anywhere }
.candidate .name { font-weight: 600 }

/* The lists share the table's width evenly. On paper it can't scroll, so their cells wrap. */
.averages th:not(:first-child) { width: auto }

@media print {
  .averages table { table-layout: fixed; width: 100%; min-width: 0 }
  .averages th:first-child { width: 3.5rem }
  .averages td:not(:first-child) { padding-inline-start: 1.25rem }
  .averages th, .averages th * { white-space: normal; overflow-wrap: anywhere }
}

/* Ballot papers are printed with nothing around them. */
@page papers { size: A4 portrait; margin: 2cm }

@media print {
  :root:has(.papers) { page: papers }
  .shell:has(.papers) > header, main:has(> .papers) > header { display: none }
  main:has(> .papers), main > .papers { margin: 0; padding: 0 }
}

/* Voting */
.desk {
  display: grid;
  grid-template-columns: repeat(auto-fit, minmax(min(22rem, 100%), 1fr));
  gap: 2.5rem;
  align-items: start;
}

/* No association may be out of sight, as it would be in a row that scrolls. */
.desk [role=tablist] { flex-wrap: wrap; row-gap: 0 }
#picker { outline: none; scroll-margin-block: 5rem 12rem }

.cast-bar {
  position: sticky;
  bottom: 0;
  margin-inline: -.5rem;
  display: flex;
  flex-wrap: wrap;
  gap: .5rem 2.5rem;
  padding: .75rem .5rem;
  border-top: 1px solid var(--border);
  background: var(--background);
}
.cast-bar > * { flex: 1 1 18rem }
.cast-bar > small { flex-basis: 100% }

/* On a phone, an officer has links along the bottom of the window. */
@media (width < 48rem) {
  .shell:has(> header > nav) .cast-bar { bottom: 3.4rem }
}

/* The paper count */
.tick-off { max-width: 26rem; margin-bottom: 1.5rem }
.tick-off input { width: 100% }
.sheets td { padding-block: .5rem; vertical-align: baseline }

/* Signing in */
.sign-in { width: 100%; max-width: 24rem; margin-inline: auto }
.signed-out { visibility: hidden }
.sign-in-again { width: 26rem; border: 0; background: none; box-shadow: none }
.sign-in-again[open] { display: grid; gap: 1rem }
.sign-in-again > .row { order: -1 }
.sign-in-again::backdrop { background: var(--background) }
fieldset[name=code] { display: contents }
