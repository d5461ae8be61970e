@import "stet/look";

@palette { color: #2f6b57; gray: warm }

:root {
  --top-bar: 52px;
  --radius: 10px;
  --font-size: 15px;
  --font-heading: "Iowan Old Style", Charter, "Bitstream Charter", Georgia, serif;
  --background: light-dark(#faf8f3, #171613);
}

.shell > header { height: var(--top-bar) }
h1 { font-size: clamp(1.5rem, 4vw, 2rem); overflow-wrap: anywhere }
form.card { max-width: none }
form > footer { margin: 0; padding: 0; border: 0 }
textarea { min-height: 7rem }
.brand { font-family: var(--font-heading); font-size: 1.2rem; white-space: nowrap }
.account .wide-only { max-width: 12rem; overflow: hidden; text-overflow: ellipsis; white-space: nowrap }

/* Put this class on a box that shows what members type, so that it can't widen the page. Its text
   wraps anywhere, and it also clips, since a browser won't break a run of joined emoji. A grid that
   holds such text needs a minmax(0, 1fr) column too. */
.member-text { min-width: 0; overflow-wrap: anywhere; overflow-x: clip }

/* Stet draws these, so they can't be given that class. A dd is a draft from another tab. */
[role=tooltip], [role=option], dd { overflow-wrap: anywhere; overflow-x: clip }

/* The look grays a badge in the top bar, and the queue's has to be noticed from every screen. */
.shell > header nav .badge { background: var(--primary-text); color: var(--background); font-weight: 700 }

/* A tablet's top bar has no room for a name, or for the icons of a moderator's five links. */
@media (48rem < width < 72rem) {
  .shell > header { padding-inline: 1rem }
  .account .wide-only, .shell > header nav:has([href="/queue"]) svg { display: none }
}

/* A link to a post, or a move of the focus, leaves it clear of the pinned strip. */
@media (height >= 36rem) {
  :root:has(.pinned) { scroll-padding-top: 14rem }
}

.sign-in { width: 100%; max-width: 24rem; margin-inline: auto }
.signed-out { visibility: hidden }
.sign-in-again { width: 26rem; border: 0; background: none; box-shadow: none }
.sign-in-again[open] { display: grid; gap: 1rem }
.sign-in-again > .row { order: -1 }
.sign-in-again::backdrop { background: var(--background) }
fieldset[name=code] { display: contents }

/* Each person in a strip has one of ten colors. Anyone else's avatar is gray. */
:root { --voice: var(--accent); --voice-ink: var(--foreground) }
[class*="voice-"] {
  --voice: light-dark(oklch(.84 .09 var(--voice-hue)), oklch(.47 .1 var(--voice-hue)));
  --voice-ink: light-dark(oklch(.28 .06 var(--voice-hue)), oklch(.97 .02 var(--voice-hue)));
}
/* Hue alone doesn't tell this salmon from the pink of voice-9, so it's deeper too. */
.voice-0 { --voice-hue: 32; --voice: light-dark(oklch(.73 .15 32), oklch(.55 .17 32)) }
.voice-1 { --voice-hue: 58 }
.voice-2 { --voice-hue: 94 }
.voice-3 { --voice-hue: 128 }
.voice-4 { --voice-hue: 162 }
.voice-5 { --voice-hue: 200 }
.voice-6 { --voice-hue: 240 }
.voice-7 { --voice-hue: 278 }
.voice-8 { --voice-hue: 312 }
.voice-9 { --voice-hue: 346 }
.shell .avatar { background: var(--voice); color: var(--voice-ink) }
