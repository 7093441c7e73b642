.replay { width: min(58rem, 100vw - 1rem); max-width: none }

header, .controls { display: flex; align-items: center; justify-content: space-between; gap: 1rem }
.screen { height: min(30rem, 100dvh - 17rem); min-height: 11rem }
.caption { color: var(--muted-foreground); text-align: center }
.caption.slip { color: var(--stray) }
input { flex: 1 }

/* In a narrow window the pillow runs from edge to edge, as it does in working.css. */
@media (max-width: 40rem) {
  .screen { --corners: 0; height: auto; max-height: max(16rem, 100dvh - 21rem); margin-inline: -1.5rem }
  .caption { min-height: 2lh }
}
