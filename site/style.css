@import "stet/look";

@palette { color: #17645f; gray: warm }

:root {
  --font-heading: "Iowan Old Style", Charter, Georgia, serif;
  --radius: 0.6rem;
  --paper: light-dark(#f8f3e9, #171614);
  --outline: light-dark(#3b3129, #e6dccb);
  --tape: #f2b544;
}

.picture {
  width: var(--picture-size, 3.5rem);
  height: auto;
  flex: none;
  stroke: var(--outline);
  stroke-width: 1.4;
  stroke-linecap: round;
  stroke-linejoin: round;
}
