@import "stet/look";

@palette { color: #ffc233; gray: cool }

/* White lace is worked on a dark pillow, so the page is always dark. */
:root {
  color-scheme: dark;
  --night: #0d1226;
  --velvet: #1a2550;
  --madder: #7a2339;
  --linen: #efe9da;
  --gold: #ffc233;
  --stray: #ff6f9c;
  --font-size: 1rem;
  --font-heading: "Iowan Old Style", "Palatino Linotype", Palatino, Georgia, "Liberation Serif", serif;
}

/* These give Stet's look and widgets the pillow's colors. */
.dark {
  --background: var(--night);
  --foreground: var(--linen);
  --card: #151c3a;
  --popover: #151c3a;
  --secondary: #27325f;
  --accent: #27325f;
  --muted: #1c2549;
  --muted-foreground: #aab4d8;
  --border: #323d6b;
  --primary: var(--gold);
  --primary-text: var(--gold);
  --primary-foreground: var(--night);
}

html, body { background: var(--night) }

h2 { margin: 0; font: 400 1.8rem / 1.2 var(--font-heading) }
h2 + p { margin: 0.2rem 0 0; color: var(--muted-foreground) }
em { color: var(--gold) }

.velvet {
  border-radius: var(--corners, 1.25rem);
  background: radial-gradient(ellipse at 50% 50%, #22306a, var(--velvet) 55%, #131b3e);
}

@media (max-width: 40rem) { h2 { font-size: 1.45rem } }

[data-dye="plain"] { --dye: var(--linen) }
[data-dye="gold"] { --dye: var(--gold) }
[data-dye="strayed"] { --dye: var(--stray) }
