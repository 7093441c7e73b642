.summary { display: flex; flex-wrap: wrap; align-items: center; justify-content: space-between; gap: 0.75rem }
.headline { outline: none }
.unsaved { margin: 0; padding: 0.6rem 0.9rem; border-radius: 0.6rem; background: var(--madder) }

/* The words wait for the cloth to start moving. */
.summary, .findings { animation: appear 0.5s 0.6s backwards }
@keyframes appear { from { opacity: 0 } }

.findings {
  display: grid;
  grid-template-columns: repeat(auto-fit, minmax(14rem, 1fr));
  gap: 0.75rem;
  margin: 0;
  padding: 0;
}

.finding {
  --tone: var(--stray);
  display: flex;
  flex-direction: column;
  gap: 0.35rem;
  margin: 0;
  padding: 0.9rem;
  border-radius: 1rem;
  background: var(--card);
}

.finding.right { --tone: var(--gold) }
.top { display: flex; align-items: center; gap: 0.75rem }
h3 { margin: 0; color: var(--tone); font: 400 1.25rem / 1.15 var(--font-heading) }
h3 small { display: block; color: var(--muted-foreground); font: 0.8rem / 1.6 var(--font-sans) }
.finding p { margin: 0; font-size: 0.9rem; line-height: 1.4 }
.why { color: var(--muted-foreground) }
.link { display: flex; align-self: start; gap: 0.35rem; margin-top: auto; font-size: 0.9rem }

@media (max-width: 40rem) {
  .summary .row { --gap: 0.25rem; width: 100% }
  .summary button { flex: auto; padding-inline: 0.5rem }
}
