.mat {
  display: block;
  width: 100%;
  aspect-ratio: 3 / 2;
  max-height: max(16rem, 100dvh - 18.5rem);
  background: radial-gradient(circle at 45% 40%, #22705e, var(--mat));
}

.ruling { stroke: #ffffff1c; stroke-width: 6000; stroke-dasharray: 0.6 24.4 }
.top { fill: white; stroke: #0004; stroke-width: 0.3 }
.leaves { stroke: #0002 }
.blade { stroke: #ff5a3c; stroke-width: 2; stroke-linecap: round }
.tag rect { fill: var(--marking) }
.tag text { font: 700 9px Arial, Helvetica, sans-serif; text-anchor: middle; fill: #33280a }
