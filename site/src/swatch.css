.swatch {
  display: grid;
  grid-template-columns: 100%;
  gap: 0.15rem;
  width: 100%;
  border-radius: 0.75rem;
  text-align: start;
}

.swatch:focus-visible { outline-offset: 0.3rem }
.swatch:disabled { opacity: 1 }
@media (hover: hover) { .swatch:hover .velvet { box-shadow: 0 0 0 1px var(--gold) } }

.swatch .picture { width: 100%; height: 6.5rem; margin-bottom: 0.25rem; padding: 0.5rem; border-radius: 0.75rem }

/* The threads are thicker than life, so that the gold shows at this size. */
.picture :global(.threads path) { vector-effect: non-scaling-stroke; stroke-width: 0.7px }
.picture :global(.threads [data-dye="gold"]) { stroke-width: 2.4px }
.picture :global(.threads .edge) { display: none }

.covered {
  display: grid;
  place-content: center;
  justify-items: center;
  gap: 0.25rem;
  background: var(--madder);
  outline: 1px dashed #e9c9c4;
  outline-offset: -0.35rem;
  font-size: 0.85rem;
  line-height: 1.3;
  text-align: center;
  text-wrap: balance;
}

.name { font: 1.1rem var(--font-heading) }
.facts { display: flex; align-items: center; gap: 0.5rem; min-height: 1.4rem; font-size: 0.85rem }
.day { color: var(--muted-foreground) }
.badge { font-size: 0.8rem }
.score { margin-inline-start: auto }
.perfect { color: var(--gold) }
