.found-here { display: block; padding: 0.9rem 0.9rem 0.2rem; outline: none; }
header { display: block; margin: 0; padding-bottom: 0.6rem; }

/*
 * No height here depends on a count, so that + and − stay under a finger. That goes for what's below
 * them too, since a page that's scrolled to its foot slides down when it gets shorter.
 */
small { display: block; overflow: hidden; text-overflow: ellipsis; white-space: nowrap; }
.options .staying { width: 7rem; white-space: nowrap; }
.stays .if-moving { visibility: hidden; }

.who-packs { display: flex; flex-wrap: wrap; align-items: center; justify-content: space-between; gap: 0.25rem 0.5rem; margin: 0 0 0.6rem; }

.nothing { display: grid; justify-items: center; gap: 0.75rem; padding: 1.5rem 1.5rem 2rem; text-align: center; }

ul { margin: 0; padding: 0; list-style: none; }
li {
  --picture-size: 2.5rem;
  display: grid;
  grid-template-columns: auto minmax(0, 1fr) auto;
  align-items: center;
  gap: 0.35rem 0.6rem;
  margin: 0;
  padding: 0.55rem 0;
  border-top: 1px solid var(--border);
}

.thumbnail { display: flex; }
.about b { margin-inline-end: 0.4rem; overflow-wrap: anywhere; }
.about .badge { height: auto; white-space: normal; }
.figures { grid-column: 1 / -1; }
.stays .thumbnail { opacity: 0.35; filter: grayscale(1); }
.stays .about b { color: var(--muted-foreground); text-decoration: line-through; }

.stepper { display: flex; align-items: center; touch-action: manipulation; }
.stepper b { min-width: 1.75rem; text-align: center; }

.options { display: flex; flex-wrap: wrap; grid-column: 1 / -1; align-items: center; gap: 0.35rem 0.25rem; }
.handling { display: contents; }
select, .toggle { field-sizing: content; width: auto; height: 2rem; min-height: 0; padding-block: 0; border-color: var(--border); border-radius: 1rem; font-size: 0.8rem; }
.toggle { display: flex; align-items: center; gap: 0.3rem; padding-inline: 0.5rem; border: 1px solid var(--border); }
.toggle input { margin: 0; }
.toggle:has(:checked) { border-color: var(--primary-text); }
.more { margin-inline: auto -0.6rem; }
