@import "stet/look";

@palette { color: #17645f; gray: warm }

:root {
  --font-heading: "Iowan Old Style", Charter, Georgia, serif;
  --radius: 0.6rem;
  --paper: light-dark(#f8f3e9, #171614);
  --outline: light-dark(#3b3129, #948572);
  --sky: linear-gradient(light-dark(#cfe6ec, #16242e), light-dark(#eef5ee, #24343a));
  --tape: #f2b544;
  --page-width: 90rem;
  --gutter: clamp(0.75rem, 2vw, 1.5rem);
  --pop: pop 220ms ease-out;
}

@media print {
  :root { --background: white; color-scheme: light; }
}

.picture {
  width: var(--picture-size, 3.5rem);
  height: auto;
  flex: none;
  stroke: var(--outline);
  stroke-width: 1.4;
  stroke-linecap: round;
  stroke-linejoin: round;
}

h2 { font-family: var(--font-heading); font-size: 1.7rem; }

.eyebrow {
  color: var(--muted-foreground);
  font: 600 0.72rem var(--font-sans);
  letter-spacing: 0.08em;
  text-transform: uppercase;
}

@keyframes pop {
  from { scale: 0.4; }
  70% { scale: 1.15; }
}

@media (prefers-reduced-motion: reduce) {
  :root { --pop: none; }
}

/* A bar whose child's width is the share that it shows. */
.track { display: flex; height: 0.6rem; overflow: hidden; border-radius: 1rem; background: var(--muted); }
.track > * { background: var(--primary-text); }

.swatch { display: inline-block; flex: none; width: 0.7rem; height: 0.7rem; margin-inline-end: 0.4rem; border-radius: 0.2rem; print-color-adjust: exact; }

/* Toasts and focused controls keep clear of the bars along the top and bottom. */
:root { --warning-height: 0rem; }
:root:has(.unsaved) { --warning-height: 3rem; }
.toasts { --toasts-inset: auto 1rem calc(5rem + var(--warning-height)) auto; }
html { scroll-padding-block: 7rem calc(5rem + var(--warning-height)); }
