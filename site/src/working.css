.working { display: grid; grid-template-columns: minmax(0, 1fr); gap: 1rem }
.stage { height: clamp(15rem, 100dvh - 13.5rem, 46rem) }

.choice {
  fill: #fff1;
  stroke: transparent;
  stroke-width: 3;
  outline: none;
  cursor: pointer;
  touch-action: manipulation;
}

.choice:focus-visible, .chosen { fill: #fff3; stroke: var(--linen); stroke-width: 3 }
@media (hover: hover) { .choice:hover { fill: #fff3; stroke: var(--linen) } }

.chosen { animation: fade 0.5s 0.6s forwards }
@keyframes fade { to { opacity: 0 } }

.progress, .apology, .prompt {
  display: flex;
  align-items: center;
  width: min(100%, 46rem);
  margin-inline: auto;
}

.progress { gap: 0.4rem }
progress { flex: 1; min-width: 0; height: 3px; background: var(--border) }

.pause {
  display: grid;
  flex: none;
  place-items: center;
  width: 1.6rem;
  height: 1.6rem;
  border: 1px solid var(--border);
  border-radius: 50%;
  color: var(--muted-foreground);
  font-size: 0.8rem;
}

.answered { background: var(--linen); color: var(--night); font-weight: 700 }

/* It takes up just the progress bars' 1.6rem, so nothing moves when it goes. */
.apology {
  justify-content: center;
  height: 2.6rem;
  margin-block: -0.5rem;
  padding-inline: 0.75rem;
  border-radius: 0.6rem;
  background: var(--madder);
  font-size: 0.9rem;
  line-height: 1.2;
  text-align: center;
  text-wrap: balance;
}

/* Its height is fixed, or a page that's scrolled down to it would jump whenever it changed. */
.prompt { justify-content: space-between; gap: 1rem; height: 4.25rem }
.prompt button { min-width: 8rem; min-height: 3rem; font-size: 1.1rem; scroll-margin: 1.5rem }

@media (max-width: 40rem) { .stage { height: auto; margin-inline: -1rem } }

/* A phone that's on its side is wider than this, and has no room for a taller prompt. */
@media (max-width: 35rem) {
  .prompt { flex-direction: column; justify-content: start; height: 10.75rem; text-align: center }
}

/* A phone on its side is too short for the words to go below the pillow, so they go beside it. The
   sixteen bobbins need 23.1rem to be as large as the pillow's least height, 15rem, lets them be.
   The window doesn't grow with the browser's font, so neither may these lengths, past 16 px.
   A min() in the query would be shorter, but would send every page test to Chromium. */
@media (width > 40rem) and (height <= 28.5rem), (width > 640px) and (height <= 28.5rem) {
  .working {
    --words: min(17rem, max(272px, 34vw));
    grid-template: auto minmax(0, 1fr) / minmax(min(23.1rem, 370px), 1fr) minmax(0, var(--words));
    gap: min(1rem, 16px);
    scroll-margin: 12px;
  }

  /* With any font over 16 px, the game takes height from the header, which framing.stet scrolls away. */
  .stage {
    --wanted: clamp(15rem, (1rem - 16px) * 320, 320px);
    grid-row: span 2;
    height: auto;
    min-height: clamp(min(15rem, 240px), 100dvh - 24px, var(--wanted));
    margin-inline: 0;
    contain: size;
  }

  .stage :global(.pillow.velvet) { max-height: none; border-radius: 1.25rem }
  .progress { gap: 0.2rem }
  .apology { padding-inline: min(0.75rem, 12px); font-size: min(0.9rem, 17px) }

  .prompt {
    flex-direction: column;
    align-items: stretch;
    justify-content: space-between;
    gap: 0.5rem;
    height: auto;
    text-align: start;
    contain: size;
  }

  .prompt h2 { font-size: min(1.45rem, 1rem + 8px) }
  .prompt p { line-height: min(1.42em, 1em + 7px) }
  .prompt button { min-height: min(3rem, 48px) }
}
