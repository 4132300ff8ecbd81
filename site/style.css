@import "stet/look";

@palette { color: #7a3e8e; gray: warm }

:root { --radius: 0.7rem; --font-heading: ui-rounded, "Nunito", var(--font-sans) }

main.flow > section { margin-block-start: 2rem; padding-block-start: 0; border-block-start: 0; scroll-margin-block-start: 5rem }
.refusal { display: grid; justify-items: center; gap: 1.5rem; padding: 15vh 1rem; text-align: center }

/* A supervisor's six links have to fit a tablet's bar. */
@media (48rem < width < 68rem) { .shell > header :is(nav svg, .wide-only) { display: none } }

/* Signing in */
.lobby { max-width: 28rem; margin-block-start: 8vh }
.lobby > hgroup { display: grid; justify-items: center; gap: 0.25rem; text-align: center }
.lobby > hgroup > svg { width: 3rem; height: 3rem; color: var(--primary-text) }
.lobby > hgroup > strong { font-size: 1.75rem }

.sign-in { width: 100%; max-width: 24rem; margin-inline: auto }
.signed-out { visibility: hidden }
.sign-in-again { width: 26rem; border: 0; background: none; box-shadow: none }
.sign-in-again[open] { display: grid; gap: 1rem }
.sign-in-again > .row { order: -1 }
.sign-in-again::backdrop { background: var(--background) }
fieldset[name=code] { display: contents }

/* Forms */
.form-dialog { width: 34rem }
dialog { overflow-wrap: anywhere }
.choices small { display: block }
.pair { display: grid; grid-template-columns: repeat(auto-fit, minmax(9rem, 1fr)); gap: 1rem; align-items: start }

/* An animal's picture, or its species' icon */
.portrait {
  display: inline-grid; place-items: center; flex: none; object-fit: cover;
  width: var(--size, 2.5rem); height: var(--size, 2.5rem); border-radius: 30%;
  color: color-mix(in oklab, oklch(0.62 0.16 var(--hue)) 65%, var(--foreground));
  background: oklch(0.72 0.16 var(--hue) / 22%);
}
.portrait > svg { width: 58%; height: 58% }
.species-dog { --hue: 65 }
.species-cat { --hue: 310 }
.species-rabbit { --hue: 155 }
.species-bird { --hue: 230 }
.species-other { --hue: 20 }
.named { display: flex; align-items: center; gap: 0.75rem; min-width: 0 }
.named small, .captioned small { display: block; color: var(--muted-foreground) }
a.name { color: inherit; font-weight: 600; text-decoration: none }
a.name:hover { text-decoration: underline }

/* The screen for one animal or household */
.file-heading { --size: 4.5rem; flex: 1 1 16rem; overflow-wrap: anywhere }
.file { display: grid; gap: 2rem 3rem; align-items: start }
@media (min-width: 56rem) { .file { grid-template-columns: 23rem 1fr } }
.file-column { display: grid; gap: 2rem; min-width: 0 }
.photo { width: 100%; max-height: 22rem; object-fit: cover; border-radius: var(--radius) }
.facts { display: grid; align-items: baseline; grid-template-columns: auto 1fr; gap: 0.4rem 1.25rem; margin: 0 }
.facts dt { color: var(--muted-foreground); font-weight: normal }
.facts dd { margin: 0; overflow-wrap: anywhere }
.notes { white-space: pre-line; overflow-wrap: anywhere }
.file-heading .avatar { width: var(--size); height: var(--size); font-size: 1.5rem }
.phone { display: inline-flex; align-items: center; gap: 0.35rem; font-variant-numeric: tabular-nums }
span.phone { flex-wrap: wrap }

/* Lines */
.line { margin: 0 }
.line > li { flex-wrap: nowrap; align-items: start; gap: 0.75rem }
.line > li > :is(.position, button) { flex: none; margin-block-start: 0.25rem }
.place { display: flex; flex-wrap: wrap; align-items: center; gap: 0.25rem 0.75rem; overflow-wrap: anywhere }
.place:last-child { margin-inline-end: 2.75rem }
.place > div { flex: 1 1 auto }
.place > .badge { max-width: 100%; white-space: normal }
.line:empty { display: none }
.position {
  display: grid; place-items: center; flex: none; width: 2rem; height: 2rem; border-radius: 50%;
  background: var(--muted); font-weight: 600; font-variant-numeric: tabular-nums;
}
.add-to-line { align-items: start }
.add-to-line > div { flex: 1 1 12rem }
.add-to-line input { width: 100% }

/* Where things stand for an animal */
.cards { display: grid; grid-template-columns: repeat(auto-fill, minmax(min(21rem, 100%), 1fr)); gap: 1rem }
.tally { margin-inline-start: 0.5rem; vertical-align: middle }
.standing { --size: 3.25rem; display: flex; flex-direction: column; gap: 0.75rem; padding: 1rem; overflow-wrap: anywhere }
.standing > * { margin: 0 }
.standing :is(h2, h3) { margin: 0; font-size: 1.125rem }
.standing .named > div { flex: 1 }
.card-title { display: flex; align-items: center; justify-content: space-between; gap: 0.5rem }
.card-title .badge { flex: none }
.board-search { flex: 0 1 22rem }
.party {
  display: flex; flex-wrap: wrap; align-items: baseline; justify-content: space-between; gap: 0 1rem;
  padding: 0.6rem 0.8rem; border-radius: var(--radius);
  background: color-mix(in oklab, var(--primary) 8%, transparent);
}
.party.held { background: oklch(0.8 0.15 80 / 18%) }
.party small { flex-basis: 100%; color: var(--muted-foreground) }
.party .name { font-size: 1rem }
.remarks { display: grid; gap: 0.25rem; margin: 0; padding: 0; list-style: none; color: var(--muted-foreground) }
.remarks:empty { display: none }
.remarks li { display: flex; gap: 0.5rem; margin: 0 }
.remarks svg { flex: none; margin-block-start: 0.2em }
.remarks .meeting { color: var(--foreground); font-weight: 600 }
.remarks .stalled { color: var(--destructive); font-weight: 600 }
.standing:has(.stalled) { outline: 1px solid var(--destructive); outline-offset: -1px }
.steps { --gap: 0.375rem; margin-block-start: auto }

/* To tell */
.nav-count {
  padding: 0 0.45em; border-radius: 1em; font-weight: 600; font-variant-numeric: tabular-nums;
  color: var(--primary-text); background: color-mix(in oklab, var(--primary) 14%, transparent);
}
@media (width <= 48rem) {
  a:has(.nav-count) { position: relative }
  .nav-count { position: absolute; inset-block-start: 0; inset-inline-start: calc(50% + 0.7rem) }
}
.to-tell { --size: 2.5rem; scroll-margin-block-start: 5rem }
.to-tell.linked { outline: 2px solid var(--primary); outline-offset: -1px }
.to-tell .card-title { flex-wrap: wrap }
.news {
  display: grid; gap: 0.6rem; padding: 0.6rem 0.8rem; list-style: none; border-radius: var(--radius);
  background: color-mix(in oklab, var(--primary) 8%, transparent);
}
.news :is(li, p) { margin: 0 }
.caller { flex-basis: 100% }

/* History */
.history { margin: 0; padding: 0; list-style: none; overflow-wrap: anywhere }
.history li { position: relative; margin: 0; margin-inline-start: 0.3rem; padding: 0 1.25rem 0.9rem; border-inline-start: 2px solid var(--border) }
.history li:last-child { padding-block-end: 0; border-color: transparent }
.history li::before {
  content: ""; position: absolute; inset-block-start: 0; inset-inline-start: -6px;
  width: 10px; height: 10px; border-radius: 50%; background: var(--muted-foreground);
}
.history li > * { position: relative; inset-block-start: -0.35rem; margin: 0 }
