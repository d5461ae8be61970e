@import "stet/look";

@palette { color: #2f6b57; gray: warm }

:root {
  --radius: 10px;
  --font-size: 15px;
  --font-heading: "Iowan Old Style", Charter, "Bitstream Charter", Georgia, serif;
  --background: light-dark(#faf8f3, #171613);
}

h1 { font-size: clamp(1.5rem, 4vw, 2rem); overflow-wrap: anywhere }
textarea { min-height: 7rem }
.brand { font-family: var(--font-heading); font-size: 1.2rem }
.account .wide-only { max-width: 12rem; overflow: hidden; text-overflow: ellipsis; white-space: nowrap }

.sign-in { width: 100%; max-width: 24rem; margin-inline: auto }
.signed-out { visibility: hidden }
.sign-in-again { width: 26rem; border: 0; background: none; box-shadow: none }
.sign-in-again[open] { display: grid; gap: 1rem }
.sign-in-again > .row { order: -1 }
.sign-in-again::backdrop { background: var(--background) }
fieldset[name=code] { display: contents }
