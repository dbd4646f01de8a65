.sheet { display: block; width: 100%; height: auto; background: white }
.cut-line { stroke: #888; stroke-width: 0.15; stroke-dasharray: 1.5 1.5 }
.sheet-label { font: 700 3px Arial, Helvetica, sans-serif; fill: #111 }

@media screen {
  .sheet { box-shadow: var(--paper-shadow) }
}
