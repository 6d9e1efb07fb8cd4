.page { display: flex; flex-direction: column; min-height: 100dvh; background: var(--paper); }

.top, main { width: 100%; max-width: var(--page-width); margin: 0 auto; padding: 0.75rem var(--gutter); }
.top { display: flex; flex-wrap: wrap; align-items: center; justify-content: space-between; gap: 0.5rem; }
main { flex: 1; padding-bottom: 3rem; }

h1 { display: flex; margin: 0; align-items: center; gap: 0.5rem; color: var(--primary-text); font-size: 1.4rem; }

.steps { gap: 0; padding: 0.2rem; border: 1px solid var(--border); border-radius: 2rem; background: var(--card); box-shadow: none; }
.steps :global([role="tab"]) { flex: auto; justify-content: center; height: 2.25rem; min-height: 0; margin: 0; padding: 0 clamp(0.5rem, 1.8vw, 1.25rem); border: 0; border-radius: 2rem; box-shadow: none; }
.steps :global([aria-selected="true"]) { background: var(--primary); color: var(--primary-foreground); }
.tools { display: flex; }
.panel { margin: 0; padding: 0; }

@media (max-width: 55rem) {
  .steps { order: 1; width: 100%; }
}

@media (max-width: 30rem) {
  .top { gap: 0.1rem 0; padding-block: 0.25rem 0.5rem; }
  h1 { font-size: 1.1rem; }
  .tools button { width: 2.5rem; min-width: 0; padding: 0; }
  .steps :global([role="tab"]) { padding: 0 0.4rem; font-size: 0.85rem; }
}

/* Undo and the steps stay within reach, unless the window is too short to spare the room. */
@media screen and (min-height: 38rem) {
  .top { position: sticky; top: 0; z-index: 5; background: var(--paper); }
}

/* A dialog leaves the warning about unsaved changes in sight. style.css says why this has a class. */
@media screen {
  .has-warning :global(dialog) {
    --room-below: calc(var(--bottom-bar-height) + 0.25rem);
    --room-above: 1rem;
    bottom: var(--room-below);
    max-height: calc(100dvh - var(--room-below) - var(--room-above));
  }
}

@media print {
  .page { display: block; min-height: 0; background: none; }
  .top { display: none; }
  main { padding: 0; }
}
