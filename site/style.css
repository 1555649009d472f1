@import "stet/look";

@palette { color: #14507a }

/* Navy and brass, as on an epaulette. */
:root {
  --navy: #0e2a43;
  --brass: #e3b552;
  --font-heading: "Iowan Old Style", "Palatino Linotype", Palatino, Charter, Georgia, serif;
}

h2 { font-family: var(--font-heading); font-size: 1.25rem }

/* The frame */
.shell > header {
  color-scheme: dark;
  --foreground: #f1f5f9;
  --muted-foreground: #b4c6d6;
  --accent: #1d4263;
  --muted: #1d4263;
  --secondary: #1d4263;
  --sidebar: var(--navy);
  --background: var(--navy);
  --primary-text: var(--brass);
  background: var(--navy);
  color: var(--foreground);
}
.brand { font-family: var(--font-heading) }
.brand svg, .shell > header [aria-current] svg { color: var(--brass) }
.brand svg { background: var(--secondary) }
/* A manager has seven links, which have to fit across a small phone. */
@media (max-width: 25rem) {
  .shell > header > nav a { font-size: .625rem; letter-spacing: -.01em }
}
.me { flex-wrap: nowrap; justify-content: space-between }
.me > a { display: flex; align-items: center; gap: .5rem; min-width: 0; color: inherit; text-decoration: none }
.me .wide-only { overflow: hidden; text-overflow: ellipsis; white-space: nowrap }
.notice-page { display: grid; justify-items: center; gap: 1rem; padding: 18vh 1rem 0; text-align: center }
.notice-page > * { margin: 0 }
.notice-page > svg { width: 3rem; height: 3rem; color: var(--primary-text) }

/* Signing in */
.doorway { display: grid; grid-template-columns: 1.1fr 1fr; min-height: 100dvh }
.doorway > section { align-content: center; justify-content: center; padding: clamp(1.5rem, 5vw, 5rem) }
.doorway > .stack > * { width: 100%; max-width: 24rem; margin-inline: auto }
.pitch { display: grid; gap: 1.25rem; background: linear-gradient(var(--navy), #14507a); color: #f1f5f9 }
.pitch > svg { width: 3.5rem; height: 3.5rem; color: var(--brass) }
.pitch > * { margin: 0 }
.pitch h1 { font-size: clamp(2rem, 4vw, 3.25rem); line-height: 1.1 }
.pitch p { max-width: 32rem; font-size: 1.1rem; color: #cfdce8 }
@media (max-width: 48rem) {
  .doorway { grid-template: auto 1fr / 1fr }
}
.signed-out { visibility: hidden }
.sign-in-again { width: 26rem; border: 0; background: none; box-shadow: none }
.sign-in-again[open] { display: grid; gap: 1rem }
.sign-in-again > .row { order: -1 }
.sign-in-again::backdrop { background: var(--background) }
fieldset[name=code] { display: contents }

/* Tables and forms */
.two-lines { display: grid; min-width: 0 }
.two-lines small { color: var(--muted-foreground); font-weight: normal }
.cell-buttons { --gap: .25rem; justify-content: end }
form.invite { display: grid; grid-template-columns: repeat(auto-fit, minmax(11rem, 1fr)); align-items: end; max-width: none }
.pairs { display: grid; grid-template-columns: 1fr 1fr; gap: 1rem }
.pairs > * { min-width: 0 }
@media (max-width: 22rem) {
  .pairs { grid-template-columns: 1fr }
}
.columns > form { align-self: start }
.voyage-form { max-width: 40rem }
.tight { --gap: .375rem }
.tick { display: flex; align-items: center; gap: .5rem }
.prompt { display: flex; flex-wrap: wrap; align-items: center; justify-content: space-between; gap: 1rem; border-color: var(--brass); background: var(--warning-soft) }
form.invite > button { align-self: end }
.prompt :is(h2, h3, p), .consequences p, .reference :is(h3, p, header), .advice p { margin: 0 }
.prompt h3 { font-size: 1rem }
.picker { width: 16rem }
dialog.confirm { overflow-wrap: anywhere }
dialog > :is(h2, hgroup) { margin-bottom: 1rem }

/* Levels */
.stripes {
  display: inline-flex; flex: none; gap: .14em; box-sizing: border-box;
  width: 2.3em; height: 1.05em; padding-inline: .28em;
  border-radius: .15em .55em .55em .15em;
  background: #1a3f60;
}
.stripes i { width: .22em; background: var(--brass) }
.stripes.unrated { border: 1px dashed var(--muted-foreground); background: none; opacity: .6 }
.level-tag { display: inline-flex; align-items: center; gap: .5em; white-space: nowrap }
.level-options { display: grid; gap: .375rem }
.level-option {
  display: flex; align-items: center; gap: .625rem; padding: .5rem .75rem;
  border: 1px solid var(--border); border-radius: var(--radius); cursor: pointer;
}
.level-option:has(:checked) { border-color: var(--primary); background: var(--accent) }
.level-option:has(:disabled) { opacity: .5; cursor: not-allowed }
.consequences { display: grid; gap: .375rem; max-height: 14rem; overflow: auto; padding: .75rem; border-radius: var(--radius); background: var(--muted) }
.shifts { display: grid; gap: .125rem; margin: 0; padding: 0; list-style: none }
.shifts li::before { content: "▼" / ""; margin-inline-end: .5em; font-size: .75em; color: var(--destructive) }
.shifts li.rises::before { content: "▲" / ""; color: var(--success) }

/* References */
.references { display: grid; grid-template-columns: repeat(auto-fill, minmax(min(100%, 24rem), 1fr)); gap: 1rem }
.reference { display: flex; flex-direction: column; gap: .75rem }
.reference > header { display: flex; align-items: center; gap: .75rem }
.reference h3 { font: 400 1rem/1.4 var(--font-sans) }
.reference h3 a { font-weight: 600 }
.reference small a { color: inherit }
.reference blockquote { margin: 0; padding: 0; border: 0; color: inherit; font: 1.05rem/1.5 var(--font-heading); white-space: pre-line; overflow-wrap: anywhere }
.reference > footer { display: flex; flex-wrap: wrap; align-items: center; justify-content: space-between; min-height: 2rem; margin-top: auto }
.advice { display: grid; gap: .125rem; padding: .625rem .75rem; border-radius: var(--radius); background: var(--muted) }
.advice small { display: flex; align-items: center; gap: .375rem; color: var(--muted-foreground) }
.advice p { white-space: pre-line; overflow-wrap: anywhere }

/* Profiles */
.who { flex-wrap: nowrap }
.profile > .row:first-child { flex-wrap: nowrap; --gap: 1rem }
.profile .avatar { width: 4rem; height: 4rem; font-size: 1.4rem }
.facts { --gap: .25rem 1.25rem }
.facts .level-tag { color: var(--foreground); font-weight: 600 }
.about { max-width: 44rem; white-space: pre-line; overflow-wrap: anywhere }
#record[role=tablist] { flex-wrap: wrap; row-gap: 0 }
.ladder { display: grid; grid-template-columns: repeat(4, 1fr); gap: .5rem; margin: 0 0 1.5rem; padding: 0; list-style: none }
.ladder li {
  display: grid; align-content: start; gap: .25rem; margin: 0; padding: .875rem 1rem;
  border-top: 4px solid var(--border); border-radius: 0 0 var(--radius) var(--radius); background: var(--muted);
}
.ladder li:not(.held) .stripes { opacity: .35 }
.ladder small { color: var(--muted-foreground) }
.ladder .held { border-color: var(--brass); background: var(--selected) }
.ladder .begun { border-image: linear-gradient(to right, var(--brass) 50%, var(--border) 50%) 1 }
@media (max-width: 40rem) {
  .ladder { grid-template-columns: 1fr 1fr }
}

/* The chain of trust */
.chain-and-links { display: grid; grid-template-columns: minmax(0, 3fr) minmax(0, 2fr); align-items: start; gap: 2rem }
@media (max-width: 64rem) {
  .chain-and-links { grid-template-columns: minmax(0, 1fr) }
}
.chain-and-links figure { display: grid; align-content: start; gap: .5rem; margin: 0 }
.chain .zoomable-frame { border-radius: var(--radius); background: linear-gradient(var(--muted), var(--selected)) }
.chain svg:has(.knot) { display: block; width: 100%; margin-inline: auto }
.chain marker path { fill: var(--muted-foreground) }
.rope { fill: none; stroke: var(--muted-foreground); stroke-width: 1.75 }
.rope.appoints { stroke-dasharray: 5 4 }
.knot > rect:first-child { fill: var(--card); stroke: var(--input) }
.knot.top > rect:first-child { stroke: var(--brass); stroke-width: 3 }
.knot text { fill: var(--muted-foreground); font-size: 13px }
.knot .name { fill: var(--foreground); font-size: 14px; font-weight: 600 }
.knot .board { fill: #1a3f60 }
.knot .stripe { fill: var(--brass) }
.knot.office > rect:first-child { fill: var(--navy); stroke: var(--brass) }
.knot.office text { fill: var(--brass); text-anchor: middle }
.knot.office .name { fill: white }
.links { margin: 0; padding: 0; list-style: none }
.links li { position: relative; margin: 0 0 0 .375rem; padding: 0 0 1.125rem 1.25rem; border-left: 2px solid var(--border) }
.links li:last-child { border-color: transparent }
.links li::before {
  content: ""; position: absolute; top: 0; left: -.5rem; box-sizing: border-box; width: .875rem; height: .875rem;
  border: 3px solid var(--brass); border-radius: 50%; background: var(--background);
}
.links li.anchored::before { background: var(--brass) }
.links .row { margin-top: -.25rem; margin-bottom: .25rem; justify-content: space-between }
.links p { margin: .25rem 0 0; font-size: .925em; overflow-wrap: anywhere }
.links p :is(a, q) { display: block; width: fit-content; color: var(--muted-foreground); text-decoration: none }
.links p a:hover { text-decoration: underline }
.links p svg { margin-inline-end: .375em; vertical-align: -.15em }

/* Deliveries */
.delivery h1, .delivery .facts, .places, .bookings, .offer, .at-risk, .risks { overflow-wrap: anywhere }
.places > li { flex-wrap: wrap; row-gap: .25rem }
.places > li > div { flex: 1 1 11rem }
:is(.places, .bookings) > li > div > * { white-space: normal }
.places .cell-buttons { margin-inline-start: auto }
.clashes small { white-space: normal }
.eligible { max-height: 50dvh; overflow-y: auto }
.risks { display: grid; gap: .25rem; margin: 0; padding: 0; list-style: none }
.at-risk { border-color: var(--destructive); background: var(--card) }
.at-risk .risks { margin-top: .5rem }
.endangered { background: var(--warning-soft) }
.risks li { margin: 0 }

/* The logbook */
.log { max-width: 52rem; margin: 0; padding: 0; list-style: none }
.log > li { display: grid; grid-template-columns: auto 1fr auto; gap: .75rem; margin: 0; padding-block: .75rem; border-bottom: 1px solid var(--border) }
.log > li > svg { margin-top: .2rem; color: var(--muted-foreground) }
.log p { margin: 0 }
.log .shifts { margin-top: .25rem; font-size: .925em }
