.paints { position: absolute; width: 0; height: 0 }

.glow { opacity: 0; transition: opacity 0.8s }
[data-dye="gold"] .glow { opacity: 1 }

.shadow { fill: #0006 }
.wire { fill: none; stroke: #9aa3bd; stroke-width: 1.2 }
.bead { fill: #cfe6f2; stroke: #0005 }
.bead.large { fill: #45b3ad }
.winding { fill: var(--dye); transition: fill 0.8s }
.turns { fill: none; stroke: #0003 }
