path {
  fill: none;
  stroke: var(--dye);
  stroke-width: 2.8;
  stroke-linecap: round;
}

[data-dye="gold"],
[data-dye="strayed"] {
  stroke-width: 3.8;
}

.edge {
  stroke: var(--velvet);
  stroke-width: 5.6;
  stroke-linecap: butt;
}
