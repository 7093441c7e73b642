.book {
  display: flex;
  flex-direction: column;
  gap: 0;
  width: min(62rem, 100vw - 1rem);
  max-width: none;
  max-height: calc(100dvh - 1rem);
  padding: 0;
  overflow: hidden;
}

header, nav { display: flex; align-items: center; justify-content: space-between; margin: 0 }
header { padding: 0.6rem 0.6rem 0.6rem 1.25rem }
nav { padding: 0.25rem 0.6rem; border-top: 1px solid var(--border) }
nav span { color: var(--muted-foreground); font: italic 1rem var(--font-heading) }
.book button { min-width: 44px; min-height: 44px }

.leaf {
  display: grid;
  gap: 1rem;
  margin: 0;
  padding: 0.5rem 1.25rem 1rem;
  overflow-y: auto;
  scroll-padding: 1rem;
  overscroll-behavior: contain;
  outline: none;
}

p, li { margin: 0 }
.unreadable { padding: 0.6rem 0.9rem; border-radius: 0.6rem; background: var(--madder) }
.blank { padding: 4rem 1.5rem; font: italic 1.25rem var(--font-heading); text-align: center }

.swatches {
  display: grid;
  grid-template-columns: repeat(auto-fill, minmax(min(15rem, 100%), 1fr));
  gap: 1rem;
  margin: 0;
  padding: 0;
  list-style: none;
}

li { animation: turn 0.25s }
@keyframes turn { from { opacity: 0 } }

.colophon { display: flex; align-items: center; justify-content: space-between; gap: 1rem; font-size: 0.85rem }
.colophon p { color: var(--muted-foreground) }
.colophon button { flex: none; border: 1px solid var(--border) }

/* Its name goes on two lines, so that the page's header needs no more rows. */
@media (max-width: 58rem) {
  .opener { width: min-content; padding: 0 0.4rem; font-size: 0.85rem; line-height: 1.1; white-space: normal }
  .opener :global(svg) { display: none }
}

@media (max-width: 40rem) { .opener { order: 2; background: var(--muted) } }
