/* The box that it's in sets its size, and may set its --corners. */
.pillow { display: block; width: 100%; height: 100%; max-height: inherit; user-select: none }

.pricking rect { fill: #9db4ff0d; stroke: #9db4ff1c }
.pricking path { stroke: #9db4ff38; stroke-width: 1.8; stroke-linecap: round; stroke-dasharray: 0 24 }
.pin { fill: #c9d3ea; stroke: #5b678c; stroke-width: 1.2 }
.letter { fill: #aab4d8; text-anchor: middle }

.leash {
  stroke: var(--dye);
  stroke-width: 3;
  stroke-linecap: round;
  transition: stroke 0.8s;
}

.cloth { fill: var(--madder) }
.cover-shadow { fill: #0006 }
.eyelets { stroke: #3d0f1d; stroke-width: 7; stroke-linecap: round; stroke-dasharray: 0 40 }
.stitching { stroke: #e9c9c4; stroke-width: 1.5; stroke-dasharray: 7 6 }
.cover text { fill: #f6e3dc; font: italic 23px var(--font-heading); text-anchor: middle }

@media (max-width: 40rem) { .cover text { font-size: 29px } }
