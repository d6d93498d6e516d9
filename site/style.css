@import "stet/look";

@palette { color: #3d4fa1; gray: warm }

:root {
  --font-heading: "Iowan Old Style", Charter, "Bitstream Charter", Georgia, serif;
  --radius: 0.6rem;
}

h1, h2, h3 { overflow-wrap: anywhere }
.account-links { flex-wrap: nowrap }
.account-links a { text-decoration: none }

/* A field with its button beside it. */
.inline-form { display: flex; flex-flow: row wrap; align-items: end; gap: 0.5rem }
.inline-form > div { flex: 1 1 12rem }

/* A main column with a narrower one beside it, which goes below on a phone. */
.with-aside { display: grid; grid-template-columns: minmax(0, 1fr); gap: 1.5rem; align-items: start }
@media screen and (min-width: 56rem) {
  .with-aside { grid-template-columns: minmax(0, 1fr) 21rem; gap: 2rem }
}

.applicants { border-color: var(--warning) }
.team-cards { display: grid; gap: 0.75rem }
.team-card { display: grid; gap: 0.35rem; color: inherit; text-decoration: none }
a.team-card:hover { border-color: var(--primary) }

/* Items. */
.sections { --gap: 2rem }
.sections > * { --gap: 0.75rem }
.written { white-space: pre-wrap; overflow-wrap: anywhere }
.item-dialog { width: 38rem }
.field-row { display: grid; grid-template-columns: repeat(auto-fit, minmax(8.5rem, 1fr)); gap: 0.75rem }
.needed-field { display: grid; gap: 0.375rem }
.facts { display: grid; grid-template-columns: auto 1fr; gap: 0.75rem 1.25rem; margin: 0 }
.facts dt { color: var(--muted-foreground) }
.facts dd { margin: 0; overflow-wrap: anywhere }

/* Signing in. */
.public { max-width: 28rem; padding-top: 10vh }
.public .brand { display: flex; align-items: center; gap: 0.6rem; font: 600 1.5rem var(--font-heading); color: var(--primary-text); text-decoration: none }
.pitch { color: var(--muted-foreground); font-size: 1.05rem }
.sign-in { width: 100% }
.signed-out { visibility: hidden }
.sign-in-again { width: 26rem; border: 0; background: none; box-shadow: none }
.sign-in-again[open] { display: grid; gap: 1rem }
.sign-in-again > .row { order: -1 }
.sign-in-again::backdrop { background: var(--background) }
fieldset[name=code] { display: contents }
