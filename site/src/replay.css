.replay { width: min(58rem, 100vw - 1rem); max-width: none }

header, .controls { display: flex; align-items: center; justify-content: space-between; gap: 1rem }
.screen { height: min(30rem, 100dvh - 17rem); min-height: 11rem }
.caption { color: var(--muted-foreground); text-align: center }
.caption.slip { color: var(--stray) }
input { flex: 1 }

@media (max-width: 40rem) {
  .screen { height: auto; margin-inline: -1.5rem }
  .caption { min-height: 2lh }
}
