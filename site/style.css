@import "stet/look";

/* Steel blue, with the yellow of a barricade and of a lit floor button. */
@palette { color: #23527c; gray: cool }

:root {
  --font-size: 15px;
  --steel: #14212e;
  --signal: #ffc629;
  --hazard-stripe: repeating-linear-gradient(-45deg, var(--signal) 0 10px, var(--steel) 10px 20px);
}

/* The frame */
.shell > header { background: var(--steel); border-bottom: 3px solid var(--signal) }
.brand { display: flex; align-items: center; gap: .6rem; font-weight: 650 }
.logo {
  display: grid; place-items: center; width: 1.9rem; height: 1.9rem; border-radius: 50%;
  background: var(--signal); color: var(--steel);
}
.logo svg { color: inherit }

/* Parts that several screens use */
.tiles {
  display: grid; grid-template-columns: repeat(auto-fill, minmax(min(19rem, 100%), 1fr)); gap: 1rem;
  padding: 0; list-style: none;
}
.tiles > li { display: grid }
.tile { display: grid; align-content: start; gap: .6rem; color: inherit; text-decoration: none }
h1, .tile { overflow-wrap: anywhere }
.tile:hover { border-color: var(--primary) }
.quotes { display: grid; gap: .5rem }
.quotes > blockquote { margin: 0; padding-left: .7rem; border-left: 3px solid var(--signal); color: inherit }
.back { display: inline-flex; align-items: center; gap: .35rem; color: var(--muted-foreground); text-decoration: none }
.back:hover { color: var(--foreground) }
.flow > .back + header { margin-top: .5rem }
.class-code {
  padding: .3rem .8rem; border-radius: var(--radius); background: var(--steel); color: var(--signal);
  font: 600 1.5rem ui-monospace, monospace; letter-spacing: .08em; white-space: nowrap;
}
.briefing { max-width: 46rem; white-space: pre-line }
.bar { display: block; height: .5rem; border-radius: .25rem; background: var(--muted); overflow: hidden }
.bar > span { display: block; height: 100%; background: currentColor }
.small-form { max-width: 28rem }
.form-dialog { width: 36rem }
/* A long question scrolls between its title and its buttons, with a shadow until its end shows. */
.confirm > p {
  max-height: max(100dvh - 14rem, 5rem); overflow-y: auto; overflow-wrap: anywhere; white-space: pre-line;
  background:
    linear-gradient(var(--popover) 0 0) bottom / 100% 1rem no-repeat local,
    linear-gradient(transparent, #8886) bottom / 100% .75rem no-repeat;
}

/* A main column, with a narrower one beside it */
.workbench { display: grid; grid-template-columns: minmax(0, 2fr) minmax(0, 1fr); gap: 1.25rem; align-items: start }
@media (max-width: 60rem) { .workbench { grid-template-columns: minmax(0, 1fr) } }

/* Steps in order */
.floor {
  display: grid; flex: none; place-items: center; width: 2rem; height: 2rem; border-radius: 50%;
  border: 2px solid var(--signal); background: var(--steel); color: var(--signal);
  font-weight: 650; font-variant-numeric: tabular-nums;
}
.sequence p, .step-card p, .false-steps p, .faults p, .ranking p { margin: 0 }
.floor.lit { background: var(--signal); color: var(--steel) }
.job-name { display: flex; align-items: center; gap: .7rem }
.job-name > h3 { margin: 0 }
.step-text { font-weight: 550; overflow-wrap: anywhere }
.because { color: var(--muted-foreground); overflow-wrap: anywhere }
.because b { color: var(--primary-text); font-weight: 600 }
.sequence { display: grid }
.sequence > ol { display: contents }
.sequence > ol > li { display: flex; grid-column: 2; gap: .75rem; margin: 0; padding-bottom: .9rem }
.sequence > ol > li > div { flex: 1; min-width: 0; padding-top: .3rem }

/* A bracket covers the rows down to its last, and is moved to run from one number to the other. */
.bracket {
  position: relative; grid-column: 1; justify-self: end; margin: calc(1rem + 2px) 0 calc(-1rem + 2px);
  border: 1.5px solid; border-right: 0; border-radius: 9px 0 0 9px; color: var(--primary-text);
}
.bracket::after {
  content: ""; position: absolute; right: -1px; bottom: -4.5px;
  border: 4px solid transparent; border-right: 0; border-left: 6px solid;
}
.bracket.reversed { color: var(--destructive) }
.bracket.reversed::after { top: -4.5px; bottom: auto }

/* The editor. A row's buttons stay faint until it's pointed at. */
.publish-bar { min-height: 3.5rem; padding: .6rem 1rem; border-radius: var(--radius); background: var(--muted) }
.publish-bar.pending { background: color-mix(in srgb, var(--signal) 20%, var(--card)) }
.publish-bar > p { flex: 1 1 18rem }
@media (min-width: 50rem) { .publish-bar { justify-content: end } }
/* The look limits a paragraph's width, but these have to grow to push their buttons to the end. */
.publish-bar > p, .editable > p { max-width: none }
.order-count { font-size: 1.7rem; font-weight: 650; line-height: 1.1 }
.workbench form { max-width: none }
.card.stack > header { margin: 0 }
.editable { display: flex; align-items: start }
.editable > p { flex: 1; min-width: 0; padding-right: .5rem }
.editable > button { flex: none; margin-block: -.2rem; opacity: .6 }
.editable:is(:hover, :focus-within) > button { opacity: 1 }
.editable + .editable { margin-top: .3rem }
.false-steps { display: grid; gap: .9rem; padding: 0; list-style: none }
.false-steps:empty { display: none }
.false-steps > li { margin: 0; padding-left: .9rem; background: var(--hazard-stripe) left / 4px 100% no-repeat }

/* Putting an answer together */
.board { display: grid; grid-template-columns: repeat(auto-fit, minmax(min(22rem, 100%), 1fr)); gap: 1.5rem; align-items: start }
#job-changed { scroll-margin-top: 5rem }
.flow > .board { margin-top: 2rem }
.board ul { min-height: 7rem; padding: .6rem; border-radius: calc(var(--radius) + 4px); background: var(--muted) }
.board .answer { outline: 2px solid var(--signal); background: color-mix(in srgb, var(--signal) 10%, var(--background)) }
.board .answer:not(:has(li))::before {
  content: "Press + on the step you'd do first, or drag it here.";
  margin: auto; padding: 2rem 1rem; display: block; text-align: center; color: var(--muted-foreground);
}
.step-card { display: flex; flex: 1; align-items: center; gap: .6rem; min-width: 0 }
.step-card > :is(p, .row) { flex: 1; min-width: 0; justify-content: space-between; row-gap: .2rem }
.step-card > button { flex: none }
.step-card .step-text { margin-inline-end: auto; font-weight: 500 }

/* How an answer did */
.verdict { --tone: var(--destructive); border-top: 4px solid var(--tone); outline: none; scroll-margin-top: 5rem }
.verdict.passed { --tone: var(--success) }
.verdict > .row { gap: .85rem }
.verdict hgroup > * { margin: 0 }
.lamp {
  display: grid; place-items: center; width: 2.6rem; height: 2.6rem; border-radius: 50%;
  background: var(--tone); color: var(--card); font-size: 1.3rem;
}
.faults { display: grid; align-content: start; gap: .8rem; padding: 0; list-style: none }
.faults > li { display: flex; gap: .7rem; margin: 0; overflow-wrap: anywhere }
.faults svg { flex: none; margin-top: .2rem; color: var(--destructive) }
.struck { color: var(--destructive); text-decoration: line-through }
.attempts details > div { margin-top: .75rem }
.attempts summary > * { margin-inline-end: .75rem }

/* A class's results */
.job-title { flex: 1 1 20rem }
.job-panel { --gap: 1.25rem }
.job-panel > .segmented { align-self: start; justify-self: start }
.ranking { display: grid; gap: 1.1rem; padding: 0; list-style: none }
.ranking:empty { display: none }
.ranking > li { margin: 0; overflow-wrap: anywhere }
.frequency { display: flex; align-items: center; gap: .75rem; margin-top: .3rem }
.frequency > .bar { flex: 1; color: var(--destructive) }
.frequency > small, .ways { flex: none; width: 11.5rem; font-variant-numeric: tabular-nums }
.ways { display: block; margin-inline-start: auto }
aside .frequency > .bar { color: var(--signal) }

/* Signing in */
.welcome { display: grid; grid-template-columns: 1fr 1fr; align-items: center; min-height: 100dvh; padding: 0 }
.pitch {
  display: grid; align-content: center; gap: 1.5rem; align-self: stretch; padding: clamp(1.5rem, 6vw, 6rem);
  background: var(--hazard-stripe) bottom / 100% 14px no-repeat, var(--steel); color: var(--foreground);
}
.pitch > * { margin: 0 }
.pitch h1 { font-size: clamp(1.6rem, 3.4vw, 2.8rem); line-height: 1.12 }
.pitch p { font-size: 1.1rem; max-width: 32rem }
@media (max-width: 50rem) {
  .welcome { grid-template-columns: 1fr; align-content: start; gap: 1.5rem }
  .pitch { gap: 1rem; padding-bottom: 2.5rem }
}
.sign-in { width: 100%; max-width: 24rem; margin-inline: auto }
.signed-out { visibility: hidden }
.sign-in-again { width: 26rem; border: 0; background: none; box-shadow: none }
.sign-in-again[open] { display: grid; gap: 1rem }
.sign-in-again > .row { order: -1 }
.sign-in-again::backdrop { background: var(--background) }
fieldset[name=code] { display: contents }
