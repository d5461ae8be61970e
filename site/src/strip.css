.strip { display: grid; gap: .4rem }

.caption {
  display: flex;
  justify-content: space-between;
  color: var(--muted-foreground);
  font-size: .8rem;
  font-weight: 500;
}

ol {
  display: grid;
  grid-template-columns: repeat(10, minmax(0, 1fr));
  gap: 3px;
  margin: 0;
  padding: 0;
  list-style: none;
}

li { position: relative; height: 2.75rem; margin: 0; border-radius: 6px }
.vacant { outline: 1.5px dashed color-mix(in oklab, var(--input), transparent 50%); outline-offset: -1.5px }

p { margin-top: .35rem; color: var(--warning); font-size: .8rem; font-weight: 500 }
.must-pass::after { content: ""; position: absolute; inset: auto -3px -7px 0; height: 3px; background: var(--warning-mark) }

.tile {
  display: grid;
  place-items: center;
  height: 100%;
  padding-inline: 2px;
  border-radius: inherit;
  background: var(--voice);
  color: var(--voice-ink);
  font-size: .85rem;
  font-weight: 600;
  text-decoration: none;
}

.mine { box-shadow: inset 0 0 0 2px var(--voice-ink) }
.tile span { max-width: 100%; overflow: hidden; text-overflow: ellipsis; white-space: nowrap }

.taken-down {
  background: repeating-linear-gradient(135deg, var(--voice) 0 5px, color-mix(in oklab, var(--voice), transparent 60%) 5px 10px);
}

.small-strip { display: flex; gap: 3px }
.small-strip span { width: var(--tile-width, 1.3rem); height: var(--tile-height, 1.75rem); border-radius: 4px }
.small-strip span:not(.vacant, .taken-down) { background: var(--voice) }

/* A phone has room for just the first letter of each name. */
@media (width < 40rem) {
  li { height: 2.25rem }
  .tile { font-size: .7rem }
  .name { font-size: 0 }
  .name::first-letter { font-size: .85rem }
}
