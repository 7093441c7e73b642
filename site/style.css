@import "stet/look";

@palette { color: #f2b632; gray: cool }

:root {
  --night: #0d1226;
  --velvet: #1a2550;
  --linen: #efe9da;
  --gold: #ffc233;
  --stray: #ff6f91;
  --font-heading: "Iowan Old Style", "Palatino Linotype", Palatino, Georgia, serif;
}

body { background: var(--night) }

[data-dye="plain"] { --dye: var(--linen) }
[data-dye="gold"] { --dye: var(--gold) }
[data-dye="strayed"] { --dye: var(--stray) }
