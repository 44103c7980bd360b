@import "stet/look";

/* Jade on rice paper. Red is kept for contradictions, and amber for what's unknown. */
@palette { color: #0d6e5f; gray: warm }

:root {
  --radius: 10px;
  --font-heading: "Noto Serif", "Times New Roman", serif;
  --desk: light-dark(#f7f3ea, #151815);
  --paper: light-dark(#fffefb, #1e221f);
  --line: light-dark(#e3dccb, #363c37);
  --good: light-dark(#0d6e5f, #6fd3bd);
  --good-wash: light-dark(#e4f2ec, #17302a);
  --bad: light-dark(#b42b1d, #ff9c8d);
  --bad-wash: light-dark(#fdeeea, #38211d);
  --unsure: light-dark(#855400, #f0bf62);
  --unsure-wash: light-dark(#fcf2d9, #332a16);
}

/* A component has its category's color wherever it appears. */
[data-category="advertising"] { --tint: light-dark(#93408f, #e3a0de) }
[data-category="analytics"] { --tint: light-dark(#2363b0, #8fbdf5) }
[data-category="sign_in"] { --tint: light-dark(#3d7420, #a0d382) }
[data-category="other"] { --tint: light-dark(#0b6c80, #7fd0e0) }
[data-category="studio"] { --tint: light-dark(#5c5a53, #c2bfb4) }

@media screen {
  body, .shell { background: var(--desk) }
}

h1 { font-size: 2.1rem; letter-spacing: -0.01em }
h2 { font: 700 1.4rem var(--font-heading); scroll-margin-top: 4.5rem }
h1, h2, h3, p, li { overflow-wrap: anywhere }
main.flow { max-width: 78rem }

.card { background: var(--paper); border: 1px solid var(--line); box-shadow: none }
.alert, hgroup p { max-width: none }
.shell :is(th, td) { background: var(--paper) }
.bare { list-style: none; margin: 0; padding: 0 }

.eyebrow {
  font: 600 0.72rem var(--font-sans);
  letter-spacing: 0.08em;
  text-transform: uppercase;
  color: var(--muted-foreground);
}
