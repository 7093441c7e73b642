.page { max-width: 80rem; margin-inline: auto; padding: 1rem 1.5rem; outline: none }

header { display: flex; flex-wrap: wrap; align-items: center; gap: 0.75rem; margin-bottom: 1rem }
h1 { flex: 1; margin: 0; font-size: 2rem; font-weight: 400; white-space: nowrap }
.segmented { background: var(--muted) }
main { display: grid; grid-template-columns: minmax(0, 1fr); gap: 1rem }

@media (max-width: 52rem) { h1 { font-size: min(1.5rem, 10vw - 0.9rem) } }

@media (max-width: 40rem) {
  .page { padding-inline: 1rem }
  h1 { flex-basis: calc(100% - 7.5rem); min-width: 0 }
  .segmented { order: 1; flex: 1 1 calc(100% - 5rem) }
  .segmented button { flex: auto; padding-inline: 0.2rem; font-size: min(1rem, 4vw) }
}

/* On a phone on its side, the game gets all the height that the header leaves. working.css explains
   this query, and `is_phone_on_its_side` in windows.stet has it too, so change the three together. */
@media (height <= 28.5rem) and ((width > 40rem) or (width > 640px)) {
  .page { display: flex; flex-direction: column; min-height: 100dvh; padding-inline: min(1.5rem, 24px) }
  main { flex: 1 }

  /* 832px is the 52rem above, at a font of 16 px. Past that, a larger font mustn't shrink the title. */
  @media (width > 832px) and (width <= 52rem) { h1 { font-size: calc(1rem + 16px) } }
}
