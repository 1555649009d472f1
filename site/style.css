@import "stet/look";

@palette { color: #14507a }

/* Navy and brass, as on an epaulette. */
:root {
  --navy: #0e2a43;
  --brass: #e3b552;
  --font-heading: "Iowan Old Style", "Palatino Linotype", Palatino, Charter, Georgia, serif;
}

/* The frame */
.shell > header {
  color-scheme: dark;
  --foreground: #f1f5f9;
  --muted-foreground: #b4c6d6;
  --accent: #1d4263;
  --muted: #1d4263;
  background: var(--navy);
  color: var(--foreground);
}
.brand { font-family: var(--font-heading) }
.brand svg { color: var(--brass) }
.me { flex-wrap: nowrap; justify-content: space-between }
.me > a { display: flex; align-items: center; gap: .5rem; min-width: 0; color: inherit; text-decoration: none }
.me .wide-only { overflow: hidden; text-overflow: ellipsis; white-space: nowrap }

/* Signing in */
.doorway { display: grid; grid-template-columns: 1.1fr 1fr; min-height: 100dvh }
.doorway > section { align-content: center; justify-content: center; padding: clamp(1.5rem, 5vw, 5rem) }
.doorway > .stack > * { width: 100%; max-width: 24rem; margin-inline: auto }
.pitch { display: grid; gap: 1.25rem; background: linear-gradient(var(--navy), #14507a); color: #f1f5f9 }
.pitch > svg { width: 3.5rem; height: 3.5rem; color: var(--brass) }
.pitch h1 { font-size: clamp(2rem, 4vw, 3.25rem); line-height: 1.1 }
.pitch p { max-width: 32rem; font-size: 1.1rem; color: #cfdce8 }
@media (max-width: 48rem) {
  .doorway { grid-template: auto 1fr / 1fr }
}
.signed-out { visibility: hidden }
.sign-in-again { width: 26rem; border: 0; background: none; box-shadow: none }
.sign-in-again[open] { display: grid; gap: 1rem }
.sign-in-again > .row { order: -1 }
.sign-in-again::backdrop { background: var(--background) }
fieldset[name=code] { display: contents }

/* Tables and forms */
.two-lines { display: grid; min-width: 0 }
.two-lines small { color: var(--muted-foreground); font-weight: normal }
.cell-buttons { --gap: .25rem; justify-content: end }
form.invite { display: grid; grid-template-columns: repeat(auto-fit, minmax(11rem, 1fr)); align-items: end; max-width: none }
