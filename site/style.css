@import "stet/look";

@palette { color: #17645f; gray: warm }

:root {
  --font-heading: "Iowan Old Style", Charter, Georgia, serif;
  --radius: 0.6rem;
  --paper: light-dark(#f8f3e9, #171614);
  --outline: light-dark(#3b3129, #948572);
  --sky: linear-gradient(light-dark(#cfe6ec, #16242e), light-dark(#eef5ee, #24343a));
  --tape: #f2b544;
  --page-width: 90rem;
  --gutter: clamp(0.75rem, 2vw, 1.5rem);
  --pop: pop 220ms ease-out;
}

@media print {
  :root { --background: white; color-scheme: light; }
}

.picture {
  width: var(--picture-size, 3.5rem);
  height: auto;
  flex: none;
  stroke: var(--outline);
  stroke-width: 1.4;
  stroke-linecap: round;
  stroke-linejoin: round;
}

h2 { font-family: var(--font-heading); font-size: 1.7rem; }

.eyebrow {
  color: var(--muted-foreground);
  font: 600 0.72rem var(--font-sans);
  letter-spacing: 0.08em;
  text-transform: uppercase;
}

@keyframes pop {
  from { scale: 0.4; }
  70% { scale: 1.15; }
}

@media (prefers-reduced-motion: reduce) {
  :root { --pop: none; }
}

/* A bar whose child's width is the share that it shows. */
.track { display: flex; height: 0.6rem; overflow: hidden; border-radius: 1rem; background: var(--muted); }
.track > * { background: var(--primary-text); }

.swatch { display: inline-block; flex: none; width: 0.7rem; height: 0.7rem; margin-inline-end: 0.4rem; border-radius: 0.2rem; print-color-adjust: exact; }

/*
 * The bottom bar is the running totals, with a warning on top of them while a change isn't saved.
 * All that floats above it is placed from --bottom-bar-height, so to make it taller, change one of
 * the first two figures.
 */
:root {
  /* The totals are at least this tall, and their text makes them up to 0.6rem taller. */
  --totals-height: 3.25rem;
  /* This is room for the two lines that the warning takes on a phone. */
  --warning-height: 3rem;
  --bottom-bar-height: var(--totals-height);
  --above-bottom-bar: calc(var(--bottom-bar-height) + 1.75rem);
}

/*
 * The warning is detected in two ways. The scroll padding below has to be set on <html>, which is
 * outside every view, so only :has() can tell it. Dialogs go by the class has-warning (app.css),
 * since a :has() that reaches down to them is slower to restyle.
 */
:root:has(.unsaved) { --bottom-bar-height: calc(var(--totals-height) + var(--warning-height)); }

/* Toasts and focused controls keep clear of the bars along the top and bottom. */
.toasts { --toasts-inset: auto 1rem var(--above-bottom-bar) auto; }
html { scroll-padding-block: 7rem var(--above-bottom-bar); }

/*
 * A media query can't read a variable, so the two widths for a phone are written out where they're
 * used. They're a pixel apart at the usual size of text, and further apart at any other.
 *
 * - The layout's width is 45rem, which grows with the browser's text. From there up, Rooms and
 *   Stairs & route have two columns (walkthrough.css, route.css). Up to and including it, the house
 *   is smaller and the totals leave out the team (house.css, totals_bar.css).
 * - The jump width is 719px, the last pixel of one column at the usual size of text. Up to there,
 *   buttons lead between the tiles and the list, and entering a room scrolls to its tiles
 *   (jump.css, jump.stet).
 */
