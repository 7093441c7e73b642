.working { display: grid; grid-template-columns: minmax(0, 1fr); gap: 1rem }

/* `may_have_room_below` in windows.stet lists the windows that may have height to spare: those
   from 60rem, where the stage has stopped growing, and the narrow and short ones below. */
.stage { height: clamp(15rem, 100dvh - 13.5rem, 46rem) }

.choice {
  fill: #fff1;
  stroke: transparent;
  stroke-width: 3;
  outline: none;
  cursor: pointer;
  touch-action: manipulation;
}

.choice:focus-visible, .chosen { fill: #fff3; stroke: var(--linen); stroke-width: 3 }
@media (hover: hover) { .choice:hover { fill: #fff3; stroke: var(--linen) } }

.chosen { animation: fade 0.5s 0.6s forwards }
@keyframes fade { to { opacity: 0 } }

.progress, .apology, .prompt {
  display: flex;
  align-items: center;
  width: min(100%, 46rem);
  margin-inline: auto;
}

.progress { gap: 0.4rem }
progress { flex: 1; min-width: 0; height: 3px; background: var(--border) }

.pause {
  display: grid;
  flex: none;
  place-items: center;
  width: 1.6rem;
  height: 1.6rem;
  border: 1px solid var(--border);
  border-radius: 50%;
  color: var(--muted-foreground);
  font-size: 0.8rem;
}

.answered { background: var(--linen); color: var(--night); font-weight: 700 }

/* It takes up just the progress bars' 1.6rem, so nothing moves when it goes. */
.apology {
  justify-content: center;
  height: 2.6rem;
  margin-block: -0.5rem;
  padding-inline: 0.75rem;
  border-radius: 0.6rem;
  background: var(--madder);
  font-size: 0.9rem;
  line-height: 1.2;
  text-align: center;
  text-wrap: balance;
}

/* Its height is fixed, or a page that's scrolled down to it would jump whenever it changed. */
.prompt { justify-content: space-between; gap: 1rem; height: 4.25rem }
.prompt button { min-width: 8rem; min-height: 3rem; font-size: 1.1rem; scroll-margin: 1.5rem }

/* In a narrow window the pillow runs from edge to edge, as it does in replay.css. */
@media (max-width: 40rem) {
  .stage { --corners: 0; height: auto; max-height: max(16rem, 100dvh - 21rem); margin-inline: -1rem }
}

/* A phone that's on its side is wider than this, and has no room for a taller prompt. */
@media (max-width: 35rem) {
  .prompt { flex-direction: column; justify-content: start; height: 10.75rem; text-align: center }
}

/* A phone on its side is too short for the words to go below the pillow, so they go beside it. app.css
   and `is_phone_on_its_side` in windows.stet have this query too, so change the three together.

   The window doesn't grow with the browser's font, so the larger lengths here have a limit in
   pixels. That goes for the window's least width too: it's 40rem with a font under 16 px, and 640px
   with a larger one. min(40rem, 640px) would say the same, but would send every page test to Chromium. */
@media (height <= 28.5rem) and ((width > 40rem) or (width > 640px)) {
  /* The sixteen bobbins need 23.1rem to be as large as the pillow's least height, 15rem, lets them be. */
  .working {
    --words: min(17rem, max(272px, 34vw));
    grid-template: auto minmax(0, 1fr) / minmax(min(23.1rem, 370px), 1fr) minmax(0, var(--words));
    gap: min(1rem, 16px);
    scroll-margin: 12px;
  }

  /* With large text the stage is 320px high, so that the bobbins' letters grow too. It takes that
     from the header, which framing.stet scrolls away. The clamp is a switch: each pixel of font over
     16 counts for 320, so it gives 0 up to 16 px, and all 320px from 17, like `is_text_large` in
     windows.stet. */
  .stage {
    --large-text-height: clamp(0px, (1rem - 16px) * 320, 320px);
    --corners: initial;
    grid-row: span 2;
    height: auto;
    min-height: clamp(min(15rem, 240px), 100dvh - 24px, max(15rem, var(--large-text-height)));
    max-height: none;
    margin-inline: 0;
    contain: size;
  }

  .progress { gap: 0.2rem }
  .apology { padding-inline: min(0.75rem, 12px); font-size: min(0.9rem, 17px) }

  .prompt {
    flex-direction: column;
    align-items: stretch;
    justify-content: space-between;
    gap: 0.5rem;
    height: auto;
    text-align: start;
    contain: size;
  }

  .prompt h2 { font-size: min(1.45rem, 1rem + 8px) }
  .prompt p { line-height: min(1.42em, 1em + 7px) }
  .prompt button { min-height: min(3rem, 48px) }
}
