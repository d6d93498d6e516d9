@import "stet/look";

@palette { color: #3d4fa1; gray: warm }

:root {
  --font-heading: "Iowan Old Style", Charter, "Bitstream Charter", Georgia, serif;
  --radius: 0.6rem;
}

h1, h2, h3 { overflow-wrap: anywhere }
nav .badge { background: var(--primary); color: var(--primary-foreground) }
.row-link { font-weight: 600 }
.account-links { flex-wrap: nowrap }
.account-links a { text-decoration: none }

/* A field with its button beside it. */
.inline-form { display: flex; flex-flow: row wrap; align-items: end; gap: 0.5rem }
.inline-form > div { flex: 1 1 12rem }
.inline-form > button { align-self: end }

/* A main column with a narrower one beside it, which goes below on a phone. */
.with-aside { display: grid; grid-template-columns: minmax(0, 1fr); gap: 1.5rem; align-items: start }
@media screen and (min-width: 56rem) {
  .with-aside { grid-template-columns: minmax(0, 1fr) 21rem; gap: 2rem }
}

.applicants { border-color: var(--warning) }
.members li { align-items: center; gap: 0.75rem }
.team-cards { display: grid; gap: 0.75rem }
.team-card a:not(:hover) { text-decoration: none }
.team-card h2 a { color: inherit }

/* Items. */
.sections { --gap: 2rem }
.sections > * { --gap: 0.75rem }
.written { white-space: pre-wrap; overflow-wrap: anywhere }
.item-dialog { width: 38rem }
.field-row { display: grid; grid-template-columns: repeat(auto-fit, minmax(8.5rem, 1fr)); gap: 0.75rem }
.needed-field { display: grid; gap: 0.375rem }
.needed-field .field-error { flex-basis: 100%; margin: 0.25rem 0.45rem }
.facts { display: grid; grid-template-columns: auto 1fr; align-items: baseline; gap: 0.75rem 1.25rem; margin: 0 }
.facts dt { color: var(--muted-foreground) }
.facts dd { margin: 0; overflow-wrap: anywhere }
.history li { flex-wrap: wrap; justify-content: space-between }
.history :is(.note, .next-step) { flex-basis: 100% }

/* Agendas. */
.budget strong, .head-count strong { color: var(--foreground) }
.time-bar {
  position: relative;
  display: flex;
  height: 2rem;
  overflow: hidden;
  border-radius: 0.45rem;
  background: repeating-linear-gradient(135deg, var(--muted) 0 6px, var(--border) 6px 7px);
}
.time-bar span {
  display: grid;
  place-items: center;
  overflow: hidden;
  box-shadow: inset -2px 0 var(--card);
  background: var(--primary);
  color: var(--primary-foreground);
  font-size: 0.8rem;
  font-weight: 600;
}

.time-bar .now { position: absolute; inset-block: 0; width: 4px; background: #f5a524; box-shadow: 0 0 0 1px var(--card) }
.time-bar .discussed, .discussed .place { background: color-mix(in oklab, var(--primary) 22%, var(--card)); color: var(--foreground) }

.topics { margin: 0; padding: 0; list-style: none }
.topics > li { display: grid; grid-template-columns: auto minmax(0, 1fr) auto 4.75rem; gap: 0.6rem 0.85rem; align-items: start; margin: 0; padding-block: 0.9rem }
.topics > li + li { border-top: 1px solid var(--border) }
.topics > li:last-child { padding-bottom: 0 }
.place { display: grid; flex: none; place-items: center; width: 1.75rem; height: 1.75rem; border-radius: 50%; background: var(--primary); color: var(--primary-foreground); font-size: 0.85rem; font-weight: 600 }
.topic { display: grid; gap: 0.15rem; justify-items: start; overflow-wrap: anywhere }
.topic > a { color: inherit; font-size: 1.05rem; font-weight: 600; text-decoration: none }
.topic > a:hover { text-decoration: underline }
.about, .reason, .changed { font-size: 0.875rem }
.changed { color: var(--primary-text); font-weight: 600 }
.about strong { color: var(--primary-text); font-weight: 600; white-space: nowrap }
.topics .length { margin: 0 }
.length { text-align: end; font-weight: 600; font-variant-numeric: tabular-nums }
.length small { display: block; color: var(--muted-foreground); font-weight: 400 }
.length .planned { color: var(--primary-text); white-space: nowrap }
.faces { display: flex; flex-wrap: wrap; justify-content: end; gap: 2px; max-width: 9rem }
.faces .missing, .away .avatar { filter: grayscale(1); opacity: 0.5 }

.topic > p { margin: 0 }
.topics > li > :is(.note, .outcome, .outcome-controls, .minutes-button, .next-step) { grid-column: 2 / -1; justify-self: start; margin: 0 }
.note { padding-inline-start: 0.75rem; border-inline-start: 3px solid var(--border) }
.next-step { padding-inline-start: 0.75rem; border-inline-start: 3px solid var(--primary); font-size: 0.875rem; overflow-wrap: anywhere }
.next-step strong { color: var(--primary-text); font-weight: 600 }
.next-step ul { margin: 0; padding: 0; list-style: none }
.next-step li { margin: 0 }
.outcome-controls { --gap: 0.4rem }
.outcome-controls [aria-pressed=true] { background: var(--primary); color: var(--primary-foreground) }

.left-out, .put-off { border-style: dashed; background: none; box-shadow: none }
:is(.left-out, .put-off) .place { background: var(--muted); color: var(--muted-foreground) }

.attendance ul { display: grid; margin: 0; padding: 0; list-style: none }
.attendance li { margin: 0 }
.attendee { display: flex; align-items: center; gap: 0.7rem; min-height: 2.9rem; font-weight: 400 }
label.attendee { cursor: pointer }
.who { flex: 1; line-height: 1.25; overflow-wrap: anywhere }
.who small { display: block; color: var(--muted-foreground) }

.how-it-works { display: grid; grid-template-columns: repeat(auto-fit, minmax(15rem, 1fr)); gap: 1.5rem; margin-top: 2rem; padding: 0; list-style: none; color: var(--muted-foreground) }
.how-it-works li { display: flex; gap: 0.75rem; margin: 0 }

@media (max-width: 40rem) {
  .topics > li { grid-template-columns: auto minmax(0, 1fr) auto }
  .faces { grid-area: 2 / 2; justify-content: start; max-width: none }
  .faces:empty { display: none }
  .toolbar, .toolbar > button { flex-grow: 1 }
}

/* On a phone, a chair who is planning ticks people before they read the agenda. */
@media screen and (width < 56rem) {
  .comes-first { order: -1 }
}

@media screen {
  .print-only { display: none }
}

/* A browser leaves out backgrounds by default, so paper has only words and lines. */
@media print {
  :root { color-scheme: light }
  .toolbar, .timing, .account-links, .attendance :is(button, input), .outcome-controls, .minutes-button { display: none }
  .topics > li, .attendance { break-inside: avoid }
  button:is(.primary, .danger), .place, .time-bar span { background: none; box-shadow: none; color: var(--foreground) }
  .place, .time-bar { border: 1px solid }
  .time-bar span { border-inline-end: 1px solid }
  .time-bar .now { border-inline-start: 4px solid #f5a524 }
  .faces .missing, .away .avatar { opacity: 1 }
}

/* Signing in. */
.public { max-width: 30rem; margin-inline: auto; padding: 10vh 1rem 2rem }
.welcome {
  display: grid;
  grid-template-columns: repeat(auto-fit, minmax(min(100%, 19rem), 1fr));
  gap: 2rem 4rem;
  place-content: center;
  align-items: center;
  max-width: 56rem;
  min-height: 90dvh;
  margin-inline: auto;
  padding: 2rem 1rem;
}
main .brand { display: flex; align-items: center; gap: 0.6rem; font: 600 1.25rem var(--font-heading); text-decoration: none }
.pitch { font: 600 clamp(1.75rem, 4vw, 2.5rem) / 1.15 var(--font-heading) }
.sign-in { width: 100% }
.signed-out { visibility: hidden }
.sign-in-again { width: 26rem; border: 0; background: none; box-shadow: none }
.sign-in-again[open] { display: grid; gap: 1rem }
.sign-in-again > .row { order: -1 }
.sign-in-again::backdrop { background: var(--background) }
fieldset[name=code] { display: contents }
