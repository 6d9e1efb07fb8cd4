@import "stet/look";

@palette { color: #17645f; gray: warm }

:root {
  --font-heading: "Iowan Old Style", Charter, Georgia, serif;
  --radius: 0.6rem;
  --paper: light-dark(#f8f3e9, #171614);
  --outline: light-dark(#3b3129, #e6dccb);
  --tape: #f2b544;
  --page-width: 90rem;
  --gutter: clamp(0.75rem, 2vw, 1.5rem);
  --pop: pop 220ms ease-out;
}

.picture {
  width: var(--picture-size, 3.5rem);
  height: auto;
  flex: none;
  stroke: var(--outline);
  stroke-width: 1.4;
  stroke-linecap: round;
  stroke-linejoin: round;
}

h2 { font-family: var(--font-heading); font-size: 1.7rem; }

.eyebrow {
  color: var(--muted-foreground);
  font: 600 0.72rem var(--font-sans);
  letter-spacing: 0.08em;
  text-transform: uppercase;
}

@keyframes pop {
  from { scale: 0.4; }
  70% { scale: 1.15; }
}

@media (prefers-reduced-motion: reduce) {
  :root { --pop: none; }
}
