.working { display: grid; grid-template-columns: minmax(0, 1fr); gap: 1rem }
.stage { height: clamp(15rem, 100dvh - 13.5rem, 46rem) }

.choice {
  fill: #fff1;
  stroke: transparent;
  stroke-width: 3;
  outline: none;
  cursor: pointer;
  touch-action: manipulation;
}

.choice:focus-visible, .chosen { fill: #fff3; stroke: var(--linen); stroke-width: 3 }
@media (hover: hover) { .choice:hover { fill: #fff3; stroke: var(--linen) } }

.chosen { animation: fade 0.5s 0.6s forwards }
@keyframes fade { to { opacity: 0 } }

.progress, .apology, .prompt {
  display: flex;
  align-items: center;
  width: min(100%, 46rem);
  margin-inline: auto;
}

.progress { gap: 0.4rem }
progress { flex: 1; min-width: 0; height: 3px; background: var(--border) }

.pause {
  display: grid;
  flex: none;
  place-items: center;
  width: 1.6rem;
  height: 1.6rem;
  border: 1px solid var(--border);
  border-radius: 50%;
  color: var(--muted-foreground);
  font-size: 0.8rem;
}

.answered { background: var(--linen); color: var(--night); font-weight: 700 }

/* It takes up just the progress bars' 1.6rem, so nothing moves when it goes. */
.apology {
  justify-content: center;
  height: 2.6rem;
  margin-block: -0.5rem;
  padding-inline: 0.75rem;
  border-radius: 0.6rem;
  background: var(--madder);
  font-size: 0.9rem;
  line-height: 1.2;
  text-align: center;
  text-wrap: balance;
}

/* Its height is fixed, or a page that's scrolled down to it would jump whenever it changed. */
.prompt { justify-content: space-between; gap: 1rem; height: 4.25rem }
.prompt button { min-width: 8rem; min-height: 3rem; font-size: 1.1rem; scroll-margin: 1.5rem }

@media (max-width: 40rem) { .stage { height: auto; margin-inline: -1rem } }

/* A phone that's on its side is wider than this, and has no room for a taller prompt. */
@media (max-width: 35rem) {
  .prompt { flex-direction: column; justify-content: start; height: 10.75rem; text-align: center }
}

/* A phone on its side is too short for the words to go below the pillow, so they go beside it. The
   sixteen bobbins need 23.1rem to be as large as the pillow's least height, 15rem, lets them be. */
@media (width > 40rem) and (height <= 28.5rem) {
  .working { grid-template: auto minmax(0, 1fr) / minmax(23.1rem, 1fr) minmax(0, 17rem) }
  .stage { grid-row: span 2; height: auto; min-height: 15rem; contain: size }
  .progress { gap: 0.2rem }
  .prompt { flex-direction: column; align-items: stretch; gap: 0.5rem; height: auto; contain: size }
  .prompt h2 { font-size: 1.45rem }
}
