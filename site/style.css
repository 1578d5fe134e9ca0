@import "stet/look";

/* The amber of a radio's dial, on warm gray. */
@palette { color: #b45309; gray: warm }

:root {
  --font-log: ui-monospace, "SF Mono", Menlo, Consolas, "DejaVu Sans Mono", monospace;
  --dial: #1c1917;
  --dial-glow: #fbbf24;
}

/* The frame */
.brand svg, .wordmark svg { color: var(--primary-text) }
.account { display: flex; text-decoration: none }
.utc-clock {
  padding: .2rem .65rem;
  border-radius: var(--radius);
  background: var(--dial);
  color: var(--dial-glow);
  font: 600 1.05rem var(--font-log);
  white-space: nowrap;
}
.utc-clock small { color: inherit; font-size: .65rem }

/* Contests */
.contest-cards {
  display: grid;
  grid-template-columns: repeat(auto-fill, minmax(min(21rem, 100%), 1fr));
  gap: 1rem;
  padding: 0;
  list-style: none;
}
.contest-cards:empty { display: none }
.contest-cards > li { position: relative; margin: 0; --gap: .5rem }
.contest-cards .row { justify-content: space-between }
.contest-cards h2 a { color: inherit; text-decoration: none }
.contest-cards h2 a::after { content: ""; position: absolute; inset: 0 }
.contest-cards > li:hover { border-color: var(--ring) }
.briefing .notes { white-space: pre-line; overflow-wrap: anywhere }
.on-air::before { content: ""; width: .5em; height: .5em; border-radius: 50%; background: currentColor }

/* An open contest */
.call { font-family: var(--font-log); font-weight: 600; letter-spacing: .02em }
.call-input { font-family: var(--font-log); text-transform: uppercase }
.desk { display: grid; grid-template-columns: minmax(0, 1fr) 18rem; gap: 2.5rem; align-items: start }
.desk > aside { --gap: 1.75rem }
.desk > aside > section { display: grid; gap: .5rem }
.enter form { max-width: 18rem }
.station-bar { display: flex; flex-wrap: wrap; align-items: center; gap: .5rem }
.station-bar h2 { margin-inline-end: auto }
@media (width < 60rem) { .desk { grid-template-columns: minmax(0, 1fr) } }

.steps {
  display: grid;
  grid-template-columns: repeat(auto-fit, minmax(min(17rem, 100%), 1fr));
  gap: 1.25rem 2rem;
  padding: 0;
  list-style: none;
  counter-reset: step;
}
.steps li { position: relative; margin: 0; padding-inline-start: 2.5rem; color: var(--muted-foreground) }
.steps li::before {
  counter-increment: step;
  content: counter(step);
  position: absolute;
  inset-inline-start: 0;
  width: 1.75rem;
  border-radius: 50%;
  background: var(--selected);
  color: var(--primary-text);
  font: 600 .9rem/1.75rem var(--font-log);
  text-align: center;
}
.steps strong { display: block; color: var(--foreground) }

/* Signing in */
.welcome {
  display: grid;
  grid-template-columns: repeat(auto-fit, minmax(min(22rem, 100%), 1fr));
  gap: 3rem;
  place-content: center;
  align-items: center;
  max-width: 60rem;
  min-height: 100dvh;
  margin-inline: auto;
  padding: 2rem 1.25rem;
}
.wordmark { display: flex; align-items: center; gap: .5rem; font-size: 1.25rem; font-weight: 650 }
.tagline { margin-block-end: 1rem; font-size: 2.4rem; font-weight: 700; line-height: 1.1; letter-spacing: -.02em }
.sign-in { width: 100%; max-width: 24rem; margin-inline: auto }
.signed-out { visibility: hidden }
.sign-in-again { width: 26rem; border: 0; background: none; box-shadow: none }
.sign-in-again[open] { display: grid; gap: 1rem }
.sign-in-again > .row { order: -1 }
.sign-in-again::backdrop { background: var(--background) }
fieldset[name=code] { display: contents }
