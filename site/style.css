@import "stet/look";

/* Steel blue, with the yellow of a barricade and of a lit floor button. */
@palette { color: #23527c; gray: cool }

:root {
  --steel: #14212e;
  --signal: #ffc629;
  --hazard-stripe: repeating-linear-gradient(-45deg, var(--signal) 0 10px, var(--steel) 10px 20px);
}

/* The frame */
.shell > header { background: var(--steel); border-bottom: 3px solid var(--signal) }
.brand { display: flex; align-items: center; gap: .6rem; font-weight: 650 }
.logo {
  display: grid; place-items: center; width: 1.9rem; height: 1.9rem; border-radius: 50%;
  background: var(--signal); color: var(--steel);
}
.logo svg { color: inherit }

/* Parts that several screens use */
.tiles {
  display: grid; grid-template-columns: repeat(auto-fill, minmax(min(19rem, 100%), 1fr)); gap: 1rem;
  padding: 0; list-style: none;
}
.tiles > li { display: grid }
.tile { display: grid; align-content: start; gap: .6rem; color: inherit; text-decoration: none }
.tile:hover { border-color: var(--primary) }
.back { display: inline-flex; align-items: center; gap: .35rem; color: var(--muted-foreground); text-decoration: none }
.back:hover { color: var(--foreground) }
.flow > .back + header { margin-top: .5rem }
.class-code {
  padding: .3rem .8rem; border-radius: var(--radius); background: var(--steel); color: var(--signal);
  font: 600 1.5rem ui-monospace, monospace; letter-spacing: .08em; white-space: nowrap;
}
.briefing { max-width: 46rem; white-space: pre-line }
.small-form { max-width: 28rem }
.form-dialog { width: 36rem }

/* Signing in */
.welcome { display: grid; grid-template-columns: 1fr 1fr; align-items: center; min-height: 100dvh; padding: 0 }
.pitch {
  display: grid; align-content: center; gap: 1.5rem; align-self: stretch; padding: clamp(1.5rem, 6vw, 6rem);
  background: var(--hazard-stripe) bottom / 100% 14px no-repeat, var(--steel); color: var(--foreground);
}
.pitch h1 { font-size: clamp(1.6rem, 3.4vw, 2.8rem); line-height: 1.12 }
.pitch p { font-size: 1.1rem; max-width: 32rem }
@media (max-width: 50rem) {
  .welcome { grid-template-columns: 1fr; align-content: start; gap: 1.5rem }
  .pitch { gap: 1rem; padding-bottom: 2.5rem }
}
.sign-in { width: 100%; max-width: 24rem; margin-inline: auto }
.signed-out { visibility: hidden }
.sign-in-again { width: 26rem; border: 0; background: none; box-shadow: none }
.sign-in-again[open] { display: grid; gap: 1rem }
.sign-in-again > .row { order: -1 }
.sign-in-again::backdrop { background: var(--background) }
fieldset[name=code] { display: contents }
