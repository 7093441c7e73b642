.finished { position: relative; overflow: hidden }
.finished :global(.zoomable-frame) { background: none; border: 0 }

/* The padding keeps the zoom buttons off the end of the lace. The least sizes keep its labels legible. */
.whole-lace { display: block; width: 100%; max-height: max(130dvh, 48rem); padding-bottom: 2.5rem }
.sideways .whole-lace { height: clamp(19rem, 100dvh - 27rem, 30rem) }

/* The cloth slides off in the direction that the lace was made. */
.cloth {
  position: absolute;
  inset: 0;
  background: var(--madder);
  outline: 2px dashed #e9c9c4;
  outline-offset: -1rem;
  translate: 0 101%;
  animation: uncover 2s ease-in-out;
}

.sideways .cloth { translate: 101% 0 }
@keyframes uncover { from { translate: 0 0; box-shadow: 0 0 3rem 1rem #000 } }
@media (prefers-reduced-motion: reduce) { .cloth { animation: none } }

.fringe { fill: none; stroke: var(--dye); stroke-width: 2; stroke-linecap: round }
.end-letter { fill: var(--dye); text-anchor: middle }
.row-label { fill: var(--muted-foreground); text-anchor: end }

.pause-line path { stroke: #aab4d870; stroke-width: 0.8; stroke-dasharray: 3 3; vector-effect: non-scaling-stroke }
.pause-line circle { fill: var(--stray) }
.pause-line.right circle { fill: var(--gold) }
.pause-line text { fill: var(--night); font-weight: 700; text-anchor: middle }

.answer { fill: #5fe3db; stroke: var(--night); stroke-width: 1.2 }
.blamed { fill: none; stroke: var(--stray); stroke-width: 2.2; filter: drop-shadow(0 0 2px var(--stray)) }
.rival { fill: none; stroke: var(--stray); stroke-width: 1.5; stroke-dasharray: 3 1.7 }

.loupe {
  flex: none;
  width: 4.5rem;
  height: 4.5rem;
  border: 2px solid var(--border);
  border-radius: 50%;
  background: var(--velvet);
}

/* The loupes lie the same way as the lace. This is `is_wide` in windows.stet. */
@media (min-width: 48rem) { .loupe { rotate: -90deg } }

.legend {
  display: flex;
  flex-wrap: wrap;
  justify-content: center;
  gap: 0.2rem 1.5rem;
  margin: -0.4rem 0;
  padding: 0;
  color: var(--muted-foreground);
  font-size: 0.85rem;
}

.legend li { display: flex; align-items: center; gap: 0.35rem; margin: 0 }
.legend svg { width: 1.3rem; overflow: visible }

/* A high-contrast theme leaves the threads their colors, so a light one mustn't take their ground. */
@media (forced-colors: active) and (prefers-color-scheme: light) {
  .finished { forced-color-adjust: none }
  .finished :global(button) { forced-color-adjust: auto }
  .legend svg { border-radius: 0.2rem; background: var(--night); box-shadow: 0 0 0 2px var(--night) }
}
