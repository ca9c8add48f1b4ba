@import "stet/look";

@palette { color: #c2410c; gray: warm }

:root {
  --radius: 0.625rem;
  --font-size: 0.9375rem;
  --font-heading: "Iowan Old Style", Charter, "Bitstream Charter", Georgia, serif;
}

/* Anything that people type may be one long word. */
body { overflow-wrap: anywhere }

.sign-in { width: 100%; max-width: 24rem; margin-inline: auto }
.signed-out { visibility: hidden }
.sign-in-again { width: 26rem; border: 0; background: none; box-shadow: none }
.sign-in-again[open] { display: grid; gap: 1rem }
.sign-in-again > .row { order: -1 }
.sign-in-again::backdrop { background: var(--background) }
fieldset[name=code] { display: contents }

.alert, .shell form.card { max-width: none }
.panels { --gap: 1.25rem; align-items: start }

span.address { display: block; color: var(--muted-foreground); font-size: 0.8125rem; font-weight: 400 }

.guest-field input { width: 100% }
.guest-field [role=option] { white-space: normal }

.eyebrow {
  color: var(--primary-text);
  font-size: 0.75rem;
  font-weight: 700;
  letter-spacing: 0.06em;
  text-transform: uppercase;
}
