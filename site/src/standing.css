.standing { display: grid; gap: 0.6rem; padding: 0.75rem 1rem; border: 1px dashed var(--border); border-radius: 0.75rem }
h3, dl, dd, p { margin: 0; font-size: 0.95rem }
h3 { color: var(--muted-foreground); font: 0.85rem var(--font-sans) }
dl { display: grid; grid-template-columns: repeat(auto-fill, minmax(min(15rem, 100%), 1fr)); gap: 0.6rem 1rem }
dl > div { display: block }
dt { color: var(--gold); font: 1.1rem var(--font-heading) }
