.finder { display: flex; gap: 0.5rem; }
.finder input { flex: 1; min-width: 0; }

.tiles { display: grid; grid-template-columns: repeat(auto-fill, minmax(6rem, 1fr)); gap: 0.5rem; }

.tile {
  --picture-size: 3rem;
  position: relative;
  display: flex;
  flex-direction: column;
  align-items: center;
  justify-content: start;
  gap: 0.1rem;
  padding: 0.4rem 0.25rem 0.5rem;
  border: 1px solid var(--border);
  border-radius: var(--radius);
  background: var(--card);
  font-weight: 500;
  line-height: 1.2;
  text-align: center;
  touch-action: manipulation;
  user-select: none;
  transition: scale 80ms;
}
.tile:active { scale: 0.95; }
.tile:hover, .tile.found { border-color: var(--primary-text); }
.tile.found { background: color-mix(in srgb, var(--primary) 9%, var(--card)); }
.tile small { color: var(--muted-foreground); font-weight: 400; }

.count {
  position: absolute;
  inset: -0.35rem -0.3rem auto auto;
  min-width: 1.5rem;
  padding: 0 0.3rem;
  border-radius: 1rem;
  background: var(--primary);
  color: var(--primary-foreground);
  line-height: 1.5rem;
  animation: var(--pop);
}
