@import "stet/look";

@palette { color: #4a4670; gray: warm }

:root {
  --font-size: 15px;
  --font-heading: "Iowan Old Style", "Palatino Linotype", Palatino, Georgia, serif;
}

/* The frame */
h1 { font-size: 2rem; font-weight: 500 }
h2, h3 { font: 500 1.375rem / 1.25 var(--font-heading) }
h1, h2, h3, .list { overflow-wrap: anywhere }
.list > li { align-items: center; column-gap: 0.75rem }
.list small { white-space: normal }
.brand { font-family: var(--font-heading); font-size: 1.125rem }
.whoami { color: inherit; text-decoration: none; line-height: 1.2 }
.whoami small { display: block; color: var(--muted-foreground); text-transform: capitalize }
.two-columns {
  display: grid;
  gap: 2.5rem;
  grid-template-columns: minmax(0, 1fr);
  align-items: start;
}

@media (min-width: 60rem) {
  .two-columns { grid-template-columns: minmax(0, 1fr) 21rem }
}

/* Text that someone typed keeps its line breaks. */
.typed { white-space: pre-line; overflow-wrap: anywhere }
.note { font-style: italic }

h4 {
  font: 600 0.75rem var(--font-sans);
  letter-spacing: 0.06em;
  text-transform: uppercase;
  color: var(--muted-foreground);
}

/* A place in the ranking */
.place {
  display: inline-grid;
  flex: none;
  place-items: center;
  inline-size: 1.75rem;
  block-size: 1.75rem;
  border-radius: 50%;
  background: var(--selected);
  color: var(--primary-text);
  font-size: 0.8125rem;
  font-weight: 600;
}

.kinship { flex: 1 }

/* Arrangements */
.arrangement > p { margin-block-start: -0.75rem }
.closed { background: var(--muted); --gap: 0.5rem }
.in-line { border: 0; margin-block: -0.5rem }
.in-line summary { color: var(--muted-foreground); font-weight: 400 }
.outlook { padding: 0.875rem 1rem; border-radius: var(--radius); background: var(--muted) }
.outlook > div { display: grid; flex: 1 1 14rem; gap: 0.25rem }
.outlook.is-ready { background: var(--success-soft) }
.outlook p { font-weight: 500 }
.outlook small { color: var(--muted-foreground) }
.earlier-objections h4 { color: var(--destructive) }
.earlier-objections li { break-inside: avoid }
.event { margin-block-start: 0.5rem; padding-inline-start: 0.75rem; border-inline-start: 2px solid var(--input) }
.stats { margin-block-end: 1rem }

@media (max-width: 40rem) {
  .voices > li { flex-wrap: wrap; justify-content: space-between; column-gap: 0.25rem }
  .voices > li > div { flex-basis: 100% }
  .stats { display: grid; grid-template-columns: 1fr 1fr; gap: 0.25rem 1rem }
  .stats > div {
    display: flex;
    flex-direction: row;
    align-items: center;
    justify-content: space-between;
    padding-block: 0.25rem 0;
  }
  .stats dd { font-size: 1.25rem }
}

.meter { display: inline-flex; gap: 2px; inline-size: 4.5rem; margin-inline-end: 0.5rem }
.meter > span { flex: 1; block-size: 0.5rem; border-radius: 2px }
.seat-consents { background: var(--success-mark) }
.seat-objects {
  background: repeating-linear-gradient(135deg, var(--destructive) 0 3px, transparent 3px 4px);
}
.seat-undecided { box-shadow: inset 0 0 0 1px var(--input) }

/* Searches */
.relatives li { align-items: start }
.search { margin-block-start: 0.5rem; font-size: 0.875rem }
.search details { border: 0; margin: 0; padding: 0 }
.search summary { padding-block: 0.25rem; color: var(--muted-foreground); font-weight: 400 }
.search-buttons { margin-block-start: 0.5rem; --gap: 0.5rem }
.event { break-inside: avoid; overflow-wrap: anywhere }
.event > p { margin: 0 }
.made { display: block; font-weight: 500 }
.voices > li:has(.decision) { align-items: start }
.decision { border-color: var(--warning-mark) }
.decision > p:first-child { font-weight: 500 }
.their-objections h4 { margin-block-start: 1rem; color: var(--destructive) }
.objection > :first-child { border-color: var(--destructive) }

/* The printed record */
.record {
  inline-size: 100%;
  max-inline-size: 48rem;
  margin-inline: auto;
  padding: clamp(1rem, 5vw, 3rem);
  --gap: 1.5rem;
}
.record hgroup {
  padding-block-end: 1.25rem;
  border-block-end: 3px double var(--input);
  text-align: center;
}
.record hgroup p { margin-inline: auto }
.record dl {
  display: grid;
  grid-template-columns: auto minmax(0, 1fr);
  gap: 0.5rem 1.5rem;
  align-items: baseline;
}
.record :is(dt, dd) { margin: 0 }
.record dt { color: var(--muted-foreground) }

@media print {
  .shell > header, .shell nav { display: none }
  .record { border: 0; padding: 0; background: none }
}

/* Forms */
.form-dialog { inline-size: 36rem }
.form-dialog > div { margin-block-end: 1rem }
.pair, .stances {
  display: grid;
  gap: 0.75rem 1rem;
  grid-template-columns: repeat(auto-fit, minmax(13rem, 1fr));
}
.form-dialog label small { display: block; color: var(--muted-foreground) }

/* Signing in */
.doorway { inline-size: 100%; max-inline-size: 30rem; margin-inline: auto; padding: 12vh 1rem }
.sign-in { width: 100%; max-width: 24rem; margin-inline: auto }
.signed-out { visibility: hidden }
.sign-in-again { width: 26rem; border: 0; background: none; box-shadow: none }
.sign-in-again[open] { display: grid; gap: 1rem }
.sign-in-again > .row { order: -1 }
.sign-in-again::backdrop { background: var(--background) }
fieldset[name=code] { display: contents }
