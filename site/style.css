@import "stet/look";

/* The amber of a radio's dial, on warm gray. */
@palette { color: #b45309; gray: warm }

:root {
  --font-log: ui-monospace, "SF Mono", Menlo, Consolas, "DejaVu Sans Mono", monospace;
  --dial: #1c1917;
  --dial-glow: #fbbf24;
}

/* The frame */
main.narrow > header { max-width: 32rem }
.account { display: flex; text-decoration: none }
.utc-clock {
  padding: .2rem .65rem;
  border-radius: var(--radius);
  background: var(--dial);
  color: var(--dial-glow);
  font: 600 1.05rem var(--font-log);
  white-space: nowrap;
}
.utc-clock small { display: inline; color: inherit; font-size: .65rem }

/* Contests */
.contest-cards {
  display: grid;
  grid-template-columns: repeat(auto-fill, minmax(min(21rem, 100%), 1fr));
  gap: 1rem;
  padding: 0;
  list-style: none;
}
.contest-cards:empty { display: none }
.contest-cards > li { position: relative; margin: 0; --gap: .5rem }
.contest-cards .row { justify-content: space-between }
.contest-cards h2 a { color: inherit; text-decoration: none }
.contest-cards h2 a::after { content: ""; position: absolute; inset: 0 }
.contest-cards > li:hover { border-color: var(--ring) }
.hint { margin-block: -.75rem 0; font-size: .8125rem }
.briefing .notes { white-space: pre-line; overflow-wrap: anywhere }
.on-air::before { content: ""; width: .5em; height: .5em; border-radius: 50%; background: currentColor }

/* An open contest */
.call { font-family: var(--font-log); font-weight: 600; letter-spacing: .02em }
.call-input { font-family: var(--font-log); text-transform: uppercase }
.desk { display: grid; grid-template-columns: minmax(0, 1fr) 18rem; gap: 2.5rem; align-items: start }
.desk > aside { --gap: 1.75rem }
.desk > aside > section { display: grid; gap: .5rem }
.desk > aside > section > *, .enter > * { margin: 0 }
.enter form { max-width: 18rem }
.station-bar { display: flex; flex-wrap: wrap; align-items: center; gap: .5rem }
.station-bar h2 { margin: 0; margin-inline-end: auto }
.figure { font-family: var(--font-log) }
.correction { --column-width: 8rem }
.log-summary, .log-summary span { display: flex; flex-wrap: wrap; align-items: center; gap: .35rem }
.log-summary { justify-content: space-between; max-width: none; font-size: .875rem }
/* The log is narrow on a phone, and again where the side column first fits beside it. */
.narrow-note { display: none }
@media (width < 40rem), (60rem <= width < 64rem) {
  .narrow-note { display: block }
  .log :is(th, td) { padding-inline: .25rem }
  .log tr > :nth-child(5) { display: none }
}

/* An upload's preview. Its lists scroll, so that the choice and the buttons stay in view. */
dialog.upload { width: 38rem }
dialog.upload[open] { display: flex; flex-direction: column; gap: 1rem }
.upload > *, .upload .lists > *, .upload h3 { margin: 0 }
.upload h2, .upload td.wrap { overflow-wrap: anywhere }
.upload .move, .upload .move > div { display: flex; flex-wrap: wrap; align-items: center; gap: .5rem }
.upload .move label { margin: 0 }
.upload .move .input { width: 8rem }
.upload .move select { width: auto }
.upload .lists {
  display: grid;
  gap: 1.5rem;
  min-height: 8rem;
  margin-inline: -.75rem;
  padding-inline: .75rem; /* A table reaches a little past its text. */
  overflow-y: auto;
}
.upload .lists > div { display: grid; gap: .5rem; min-width: 0 }
.upload .stats { display: grid; grid-template-columns: repeat(3, auto) }
.upload .badge { display: flex; width: fit-content }
.upload form { max-width: none; gap: .75rem; padding-block-start: 1rem; border-block-start: 1px solid var(--border) }
.upload form .row { column-gap: 1.5rem }
.upload form footer { margin: 0; padding: 0; border: 0 }
@media (width < 40rem) {
  dialog.upload { padding: 1rem }
  .upload .move .input { width: 6rem }
  .upload :is(th, td) { padding-inline: .25rem }
  .upload .left-out tr > :last-child { padding-inline-start: 1rem }
}

/* The entry form looks like the front of a radio, in light mode too. */
.entry-form {
  display: grid;
  grid-template-columns: 2fr 1fr 1fr 1.15fr auto;
  gap: .75rem;
  align-items: start;
  max-width: none;
  padding: 1.25rem;
  border: 1px solid var(--border);
  border-radius: calc(var(--radius) * 1.5);
  background: var(--dial);
}
.entry-form > div { display: grid; gap: .375rem; min-width: 0 }
.entry-form label { gap: .375rem; color: var(--muted-foreground); font-size: .8rem; line-height: 1rem }
.entry-form input {
  width: 100%;
  height: 3rem;
  background: #0c0a09;
  color: var(--dial-glow);
  font: 600 1.35rem var(--font-log);
}
.entry-form input::placeholder { font-weight: 400 }
.entry-form > button { height: 3rem; margin-block-start: 1.375rem; padding-inline: 1.25rem }
.entry-form :is(.advice, .form-error) { grid-column: 1 / -1 }
.entry-form .advice > span { display: block }
.entry-form .advice { color: var(--muted-foreground); font-size: .875rem }
@media (width < 40rem) {
  .entry-form { grid-template-columns: repeat(3, 1fr); padding: 1rem }
  .entry-form > :is(:first-child, button) { grid-column: 1 / -1; margin: 0; width: 100% }
}
@media (width < 60rem) { .desk { grid-template-columns: minmax(0, 1fr) } }

/* Results. Each verdict has a color for text, a soft one behind that, and one for bars. */
.verdict-scored { --ink: var(--success); --soft: var(--success-soft); --mark: var(--success-mark) }
.verdict-missing { --ink: var(--warning); --soft: var(--warning-soft); --mark: var(--warning-mark) }
.verdict-miscopied { --ink: var(--destructive); --soft: var(--destructive-soft); --mark: var(--destructive-fill) }
.verdict-repeated { --ink: var(--muted-foreground); --soft: var(--accent); --mark: var(--input) }
.badge[class*=verdict-] { background: var(--soft); color: var(--ink) }
.scorecard dt { display: flex; align-items: center; gap: .3rem }
.scorecard svg { color: var(--ink) }
.tally-bar { display: flex; gap: 2px; width: 16rem; height: .6rem }
.tally-bar span { min-width: 2px; border-radius: 2px; background: var(--mark) }
.place { display: inline-flex; vertical-align: top; align-items: center; gap: .35rem }
.place svg { color: var(--warning-mark) }
.back { display: inline-flex; align-items: center; gap: .25rem; text-decoration: none }
.standings .points { font-weight: 700 }
.standings .operator { margin-inline-start: .35rem; white-space: normal; overflow-wrap: anywhere }
.standings tr:has(.mine) { --row-background: var(--selected) }
@media (width < 60rem) { .standings tr > :nth-child(3) { display: none } }
@media (width < 40rem) {
  .standings tr > :nth-child(n + 5) { display: none }
  .scorecard { display: grid; grid-template-columns: repeat(6, 1fr); gap: .75rem }
  .scorecard > div { grid-column: span 2 }
  .scorecard > :nth-child(-n + 2) { grid-column: span 3 }
}

.departures li, .enter .alert { overflow-wrap: anywhere }
.legend { margin-block-start: .75rem }
.contact-grid { overflow-x: auto }
.contact-grid table { width: auto; margin: 0; border: 0; border-collapse: separate; border-spacing: 3px }
.contact-grid :is(th, td) { height: 1.9rem; padding: 0; border: 0; font-size: .8rem; vertical-align: middle }
.contact-grid thead th { vertical-align: bottom; text-align: center }
.contact-grid thead .call { padding-inline-start: .3rem; writing-mode: vertical-rl; rotate: 180deg }
.contact-grid tbody th { padding-inline-end: .5rem; text-align: end }
.contact-grid tbody td { width: 1.9rem; min-width: 1.9rem; border-radius: 4px; box-shadow: inset 0 0 0 1px var(--border) }
.contact-grid td.self { background: var(--accent) }
.contact-grid [role=img] {
  display: grid;
  place-items: center;
  height: 1.9rem;
  border-radius: 4px;
  background: color-mix(in oklab, var(--mark) 22%, var(--background));
  color: var(--ink);
}

.steps {
  display: grid;
  grid-template-columns: repeat(auto-fit, minmax(min(17rem, 100%), 1fr));
  gap: 1.25rem 2rem;
  padding: 0;
  list-style: none;
  counter-reset: step;
}
.steps li { position: relative; margin: 0; padding-inline-start: 2.5rem; color: var(--muted-foreground) }
.steps li::before {
  counter-increment: step;
  content: counter(step);
  position: absolute;
  inset-inline-start: 0;
  width: 1.75rem;
  border-radius: 50%;
  background: var(--selected);
  color: var(--primary-text);
  font: 600 .9rem/1.75rem var(--font-log);
  text-align: center;
}
section > .steps { margin-block-start: 1rem }
.steps strong { display: block; color: var(--foreground) }

/* Signing in */
.welcome {
  display: grid;
  grid-template-columns: repeat(auto-fit, minmax(min(22rem, 100%), 1fr));
  gap: 3rem;
  place-content: center;
  align-items: center;
  max-width: 60rem;
  min-height: 100dvh;
  margin-inline: auto;
  padding: 2rem 1.25rem;
}
.wordmark { display: flex; align-items: center; gap: .5rem; font-size: 1.25rem; font-weight: 650 }
.wordmark svg { color: var(--primary-text) }
.tagline { margin-block-end: 1rem; font-size: 2.4rem; font-weight: 700; line-height: 1.1; letter-spacing: -.02em }
.sign-in button { width: 100% }
.sign-in { width: 100%; max-width: 24rem; margin-inline: auto }
.signed-out { visibility: hidden }
.sign-in-again { width: 26rem; border: 0; background: none; box-shadow: none }
.sign-in-again[open] { display: grid; gap: 1rem }
.sign-in-again > .row { order: -1 }
.sign-in-again::backdrop { background: var(--background) }
fieldset[name=code] { display: contents }
