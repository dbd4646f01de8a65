/* The widths in font.stet are those of these fonts, without kerning. */
.face {
  font-family: Arial, Helvetica, "Liberation Sans", sans-serif;
  font-kerning: none;
  font-weight: 400;
  letter-spacing: 0;
  text-rendering: geometricPrecision;
  fill: #111;
}

.bold { font-weight: 700 }
.band { font-weight: 700; fill: white }
.owner, .place { fill: #555 }
.blank, .tick-box { fill: none; stroke: #111; stroke-width: 0.2 }
.loose { display: block; width: 100%; height: auto; background: white; box-shadow: var(--paper-shadow) }
