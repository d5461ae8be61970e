.playground { --tile-width: 100%; --tile-height: 2.75rem }
.cast { display: grid; grid-template-columns: repeat(auto-fit, minmax(6rem, 1fr)); gap: .75rem .4rem }
.person { display: grid; gap: .3rem; text-align: center }
.person button { padding-inline: 0; background: var(--voice); color: var(--voice-ink) }

@media (width < 30rem) {
  .cast { grid-template-columns: 1fr 1fr }
}
