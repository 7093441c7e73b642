path {
  fill: none;
  stroke: var(--dye);
  stroke-width: 2;
  stroke-linecap: round;
}

[data-dye="gold"],
[data-dye="strayed"] {
  stroke-width: 2.9;
}

.edge {
  stroke: var(--velvet);
  stroke-width: 4.1;
  stroke-linecap: butt;
}
