@import "stet/look";

/* Kale green, on the color of a sisal sack. */
@palette { color: #2f6b34; gray: warm }

:root {
  --background: light-dark(#fbf8f1, #171613);
  --sack: light-dark(#f2ead7, #27231b);
  --soil: light-dark(#94451c, #eba678);
  --font-heading: "Iowan Old Style", Charter, Georgia, "Noto Serif", serif;
  --font-size: 1rem;
  --spacing: 4.5px;
  --radius: 0.6rem;
}

h1, h2, h3, p, dd { overflow-wrap: anywhere }
h1 { font-size: clamp(1.6rem, 4vw, 2.2rem) }
h2 { font-size: 1.3rem }
.card form > p, form.card > p, .trial-card > *, .leader > * { margin-block: 0 }
.stats > div, main > section { border-top: 0; padding-top: 0 }
.typed { white-space: pre-line }

.steps { display: grid; gap: 0.75rem; padding: 0; list-style: none }
.steps li { position: relative; margin: 0; padding-inline-start: 2.25rem }
.steps li::before {
  content: counter(list-item);
  position: absolute;
  inset-inline-start: 0;
  width: 1.5rem;
  border-radius: 50%;
  background: var(--primary);
  color: var(--primary-foreground);
  font: 700 0.85rem / 1.5rem var(--font-sans);
  text-align: center;
}

/* Signing in */
.welcome {
  display: grid;
  gap: 2rem 5rem;
  max-width: 66rem;
  margin-inline: auto;
  padding: 2rem 1.25rem;
}
.welcome h1 { font-size: clamp(2rem, 5vw, 3.2rem); line-height: 1.1 }
.welcome .lead { font-size: 1.2rem }
@media (min-width: 56rem) {
  .welcome { grid-template-columns: 1fr 22rem; min-height: 100dvh; align-content: center }
  .welcome .sign-in { grid-row: span 2; align-self: center }
}
.sign-in { width: 100%; max-width: 24rem; margin-inline: auto }
.signed-out { visibility: hidden }
.sign-in-again { width: 26rem; border: 0; background: none; box-shadow: none }
.sign-in-again[open] { display: grid; gap: 1rem }
.sign-in-again > .row { order: -1 }
.sign-in-again::backdrop { background: var(--background) }
fieldset[name=code] { display: contents }

/* The list of trials */
.trial-cards {
  margin-top: 0.75rem;
  display: grid;
  grid-template-columns: repeat(auto-fill, minmax(min(19rem, 100%), 1fr));
  gap: 1rem;
  padding: 0;
  list-style: none;
}
.trial-card { position: relative; display: grid; gap: 0.5rem; align-content: start; margin: 0 }
.trial-card:hover { border-color: var(--primary) }
.trial-card h3 { font-size: 1.25rem }
.trial-card h3 a { color: inherit; text-decoration: none }
.trial-card h3 a::after { content: ""; position: absolute; inset: 0 }
.trial-card .next {
  display: flex;
  flex-wrap: wrap;
  gap: 0.4rem;
  align-items: center;
  min-height: 1.8rem;
}
.crop {
  color: var(--soil);
  font-size: 0.8rem;
  font-weight: 600;
  letter-spacing: 0.06em;
  text-transform: uppercase;
}

/* A trial's overview */
.overview { display: grid; grid-template-columns: minmax(0, 1fr); gap: 1.5rem; align-items: start }
@media (min-width: 60rem) {
  .overview { grid-template-columns: minmax(0, 1fr) 19rem }
}
.overview > .stack { container-type: inline-size }
.overview .stats { grid-template-columns: repeat(2, 1fr) }
@container (min-width: 41rem) {
  .overview .stats { grid-template-columns: repeat(4, 1fr) }
}
.overview form, .add-seed { max-width: none }
.about { padding: 1.25rem; border-radius: var(--radius); background: var(--sack) }
.about dl { display: block }
.about dt { display: flex; gap: 0.5rem; align-items: center; color: var(--soil); font-weight: 600 }
.about dd { margin: 0.15rem 0 1rem }
.about dd:last-child { margin-bottom: 0 }
.details-form { max-width: 46rem }

/* A trial's header */
.trial-nav {
  display: flex;
  margin-top: 1rem;
  flex-wrap: wrap;
  gap: 0 1.5rem;
  box-shadow: inset 0 -1px var(--border);
}
.trial-nav a {
  padding-block: 0.6rem;
  border-bottom: 3px solid transparent;
  color: var(--muted-foreground);
  font-weight: 600;
  text-decoration: none;
}
@media (max-width: 28rem) {
  .trial-nav:has(> :nth-child(5)) { gap: 0 0.7rem; font-size: 0.875rem }
}
.trial-nav a:hover { color: var(--foreground) }
.trial-nav a[aria-current] { border-color: var(--primary-text); color: var(--primary-text) }
.notice { display: flex; gap: 0.6rem; align-items: center; color: var(--soil) }
.notice svg { flex: none }

/* Letters */
.letter {
  display: inline-grid;
  flex: none;
  place-items: center;
  width: 1.8em;
  height: 1.8em;
  border-radius: 0.9em 0.25em;
  background: oklch(0.87 0.09 var(--hue));
  color: oklch(0.28 0.06 var(--hue));
  font-weight: 700;
  line-height: 1;
  print-color-adjust: exact;
}
.letters { display: inline-flex; gap: 0.25rem }
.variety { display: inline-flex; gap: 0.6rem; align-items: center; font-weight: 500 }
.packets {
  display: grid;
  grid-template-columns: repeat(3, minmax(0, 9rem));
  gap: clamp(0.5rem, 2vw, 1.25rem);
  padding: 0.25rem 0;
  list-style: none;
}
.packet {
  display: grid;
  place-items: center;
  align-content: start;
  margin: 0;
  padding-bottom: 0.9rem;
  border-radius: 0.3rem 0.3rem 0.7rem 0.7rem;
  background: oklch(0.87 0.09 var(--hue));
  box-shadow: 0 2px 6px #0003;
  color: oklch(0.28 0.06 var(--hue));
  text-align: center;
}
.packet::before {
  content: "";
  width: 100%;
  height: 1.1rem;
  margin-bottom: 0.9rem;
  border-bottom: 2px dashed oklch(0.55 0.1 var(--hue));
  border-radius: 0.3rem 0.3rem 0 0;
  background: oklch(0.78 0.11 var(--hue));
}
.packet:first-child { rotate: -1.5deg }
.packet:last-child { rotate: 1.5deg }
.packet svg { width: 1.6rem; height: 1.6rem }
.packet strong { font: 700 clamp(2.6rem, 9vw, 4rem) / 1.15 var(--font-heading) }
.packet span {
  padding-inline: 0.3rem;
  font-size: 0.85rem;
  font-weight: 600;
  overflow-wrap: anywhere;
}

/* The list of seed */
@media (min-width: 44rem) {
  .add-seed { display: grid; grid-template-columns: 1fr 12rem auto; align-items: start }
  .add-seed > button { margin-top: 1.9rem }
}
.labels { display: grid; grid-template-columns: repeat(auto-fill, minmax(6.5rem, 1fr)); padding: 0 }
.labels li {
  display: grid;
  margin: 0 -1px -1px 0;
  padding: 0.5rem;
  border: 1px dashed var(--input);
  break-inside: avoid;
  overflow-wrap: anywhere;
  text-align: center;
}
.labels strong { font: 700 2.6rem / 1.1 var(--font-heading) }
@media print {
  .screen-only { display: none }
}

/* Answering */
.questions {
  display: grid;
  grid-template-columns: repeat(auto-fit, minmax(min(18rem, 100%), 1fr));
  gap: 1rem;
  align-items: start;
}
.picker, .order { display: grid; grid-template-columns: repeat(3, 1fr); gap: 0.5rem; padding: 0 }
.picker > :not(label) { grid-column: 1 / -1 }
.picker label {
  display: flex;
  gap: 0.5rem;
  align-items: center;
  justify-content: center;
  width: auto;
  margin: 0;
  padding: 0.6rem 0.25rem;
  border: 2px solid var(--border);
  border-radius: var(--radius);
  cursor: pointer;
  font-size: 1.15rem;
}
.picker input { margin: 0 }
.picker label:has(:checked) { border-color: var(--primary-text); background: var(--sack) }
.order li {
  display: grid;
  gap: 0.25rem;
  justify-items: center;
  margin: 0;
  padding: 0.75rem;
  border-radius: var(--radius);
  background: var(--sack);
}
.order .letter { font-size: 1.5rem }

/* Results */
.findings { display: grid; grid-template-columns: minmax(0, 1fr); gap: 1.25rem }
.findings .stats { display: flex; flex-wrap: wrap; gap: 0.5rem clamp(1.25rem, 6vw, 4rem) }
[role=tab] { font-size: 1.15rem; font-weight: 600 }
.pairs { display: flex; flex-wrap: wrap; gap: 1.25rem; align-items: start }
.pairs > * { flex: 1 1 auto; min-width: 0 }
.pairs > .gaps { flex: 1 1 18rem }
.leaders {
  display: grid;
  grid-template-columns: repeat(auto-fit, minmax(min(18rem, 100%), 1fr));
  gap: 1rem;
}
.leaders:not(:has(.leader)) { display: none }
.leader {
  display: grid;
  gap: 0.5rem;
  align-content: start;
  padding: 1.25rem 1.5rem;
  border-radius: 1rem;
  background: #214a27;
  color: #f4f8ee;
}
.leader .crop { color: #f0d58c }
.leader h2 { color: inherit; font: 1.7rem var(--font-heading) }
.place { min-width: 1.2rem; color: var(--muted-foreground) }
.share {
  display: inline-grid;
  grid-template-columns: clamp(4rem, 22vw, 18rem) 3rem;
  align-items: center;
  text-align: end;
}
.bar {
  display: flex;
  height: 0.6rem;
  overflow: hidden;
  border-radius: 1rem;
  background: var(--sack);
  print-color-adjust: exact;
}
.bar span { background: var(--primary-text) }

.pair-grid { position: relative; overflow-x: auto; print-color-adjust: exact }
.pair-grid table { display: table; width: auto; border-collapse: separate; border-spacing: 3px }
.pair-grid th { padding: 0.25rem; border: 0; color: inherit; font-size: 1rem; text-align: center }
.pair-grid th:first-child {
  position: sticky;
  inset-inline-start: 0;
  max-width: 16rem;
  padding-inline: 0 0.5rem;
  background: var(--card);
  text-align: start;
}
.pair-grid td {
  min-width: 3.6rem;
  height: 2.6rem;
  padding: 0 0.25rem;
  border: 0;
  border-radius: 0.4rem;
  text-align: center;
  white-space: nowrap;
}
.ahead, .compared { background: light-dark(#c5e6bd, #24502a); font-weight: 700 }
.behind { background: light-dark(#f9dcc9, #53301c) }
.level { background: var(--muted) }
.awaited { background: light-dark(#fbeeb8, #4a4016) }
.missing { outline: 2px dashed var(--input); outline-offset: -2px; color: var(--muted-foreground) }
.legend { --gap: 1.25rem; font-size: 0.9rem }
.legend b { display: inline-block; width: 1.8rem; border-radius: 0.3rem; text-align: center }
.pair-list { display: flex; flex-wrap: wrap; gap: 0.5rem; padding: 0; list-style: none }
.pair-list li {
  display: flex;
  gap: 0.5rem;
  align-items: center;
  margin: 0;
  padding: 0.35rem 0.6rem;
  border: 1px solid var(--border);
  border-radius: var(--radius);
  font-size: 0.9rem;
}
@media (max-width: 40rem) {
  .share { grid-template-columns: 4rem 2.8rem }

  /* The standings just above give each letter's name. */
  .pair-grid .name { display: none }
  .pair-grid { margin-inline: -0.75rem }
  .pair-grid table { border-spacing: 2px }
  .pair-grid th { padding-inline: 0; font-size: 0.9rem }
  .pair-grid td { min-width: 2.1rem; height: 2.1rem; font-size: 0.8rem }
}

/* Paper households */
.paper {
  display: grid;
  grid-template-columns: repeat(auto-fit, minmax(min(20rem, 100%), 1fr));
  gap: 1rem;
  align-items: start;
}
.paper form { max-width: none }
.paper form > h2 { margin-block: 0 }
.handover button { min-height: 2.75rem; padding-inline: 1.5rem; font-size: 1rem }
form.entry { max-width: 50rem }
.entry h2 { margin-block: 0 }
.entry .questions { gap: 1.5rem 2rem }
.entry .picker { grid-template-columns: repeat(4, 1fr); gap: 0.35rem }
.entry .picker label { flex-direction: column-reverse; gap: 0.35rem; padding-block: 0.4rem }
.entry .picker .blank { font-size: 0.9rem; line-height: 2.07rem }
.findings .from-paper { margin-block: -0.5rem 0 }

/* Cards and slips are black on white, with nothing that depends on a background being printed.
   The shares in src/card_sheets.stet rest on the font sizes, line height, columns and margins here. */
.sheet {
  max-width: 190mm;
  padding: 6mm;
  border: 1px solid #000;
  background: #fff;
  color: #000;
  font-size: 11pt;
  line-height: 1.3;
  break-inside: avoid;
}
.sheet > * { max-width: none; margin-block: 0 3mm }
.sheet > :last-child { margin-bottom: 0 }
.sheet :is(h2, h3, dt) { color: inherit }
.sheet h2 { font-size: 15pt }
.sheet h3 { margin: 0; font-size: 14pt }
.printed-card + .printed-card { break-before: page }
.holder { display: grid; grid-template-columns: minmax(0, 2.4fr) 1fr minmax(max-content, 1.3fr); gap: 5mm }
.holder > div { display: grid; grid-template-rows: auto 1fr }
.holder dt { font-size: 10pt }
.holder dd { align-content: end; min-height: 10mm; margin: 0; border-bottom: 1px solid; font-weight: 700 }
.holder .big { font-size: 20pt; word-spacing: 0.3em }
.asked { display: grid; grid-template-columns: repeat(auto-fit, minmax(65mm, 1fr)); gap: 4mm }
.asked > div { display: grid; gap: 1mm; padding: 3mm; border: 1px solid }
.asked p { margin: 0 }
.ticks { display: grid; grid-template-columns: repeat(4, 1fr); gap: 2mm; place-items: center }
.ticks > :nth-child(4n + 1) { justify-self: start }
.ticks b { font-size: 18pt }
.ticks .unwritten { width: 11mm; height: 9mm; border-bottom: 1px solid }
.box { flex: none; width: 8mm; height: 8mm; border: 2px solid }
.printed-card .failed { display: flex; gap: 3mm; align-items: center }
.printed-card .note { min-height: 34mm; padding: 2mm 3mm; border: 1px solid }
.slip table { display: table; width: 100% }
.slip :is(th, td) { padding: 1mm 2mm; color: inherit; font-size: inherit; white-space: normal }
.slip .name { overflow-wrap: anywhere }
.slip .letter { border: 1px solid; background: none; color: inherit }
.slip .own { margin-bottom: 1mm }
.slip .leaders { grid-template-columns: repeat(auto-fit, minmax(65mm, 1fr)); margin-top: 3mm }
.slip .leader { gap: 1mm; padding: 3mm; border: 1px solid; background: none; color: inherit }
.slip .leader .crop { color: inherit }
.slip .leader h2 { font-size: 12pt }
@media screen and (max-width: 30rem) {
  /* A table squeezes the names first, since they may break anywhere. */
  .slip :is(th, td) { padding-inline: 2mm 0 }
  .slip th:first-child { width: 56%; padding-inline: 0 }
}
@page sheets { size: A4; margin: 12mm }
@media print {
  .shell:has(.sheet) > header { display: none }
  main:has(.sheet) { display: block; padding: 0 1px; page: sheets }
  main > .sheet { margin: 0 0 6mm }
  main > .printed-card {
    display: flex;
    flex-direction: column;
    min-height: 250mm;
    max-height: 272mm;
    margin: 0;
    padding: 0;
    border: 0;
  }

  .fitted {
    display: -webkit-box;
    overflow: hidden;
    font-size: var(--size);
    -webkit-box-orient: vertical;
    -webkit-line-clamp: var(--lines);
  }

  /* If a wider font leaves less room than was planned for, it's the instructions that give way. */
  .printed-card > * { flex: none }
  .printed-card .instructions { flex-shrink: 1; overflow: hidden }

  /* The note takes whatever room the instructions leave. */
  .printed-card .note { flex: 1; min-height: 14mm }
}
