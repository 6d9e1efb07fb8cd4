.convoy {
  display: flex;
  flex: 1;
  flex-wrap: wrap;
  align-content: end;
  justify-content: center;
  gap: 0.75rem 3%;
  padding: 1rem 0.75rem 0.6rem;
  border-radius: var(--radius);
  background: var(--sky);
}
.convoy p { width: 100%; text-align: center; }

figure { margin: 0; }
svg { display: block; width: 100%; stroke: #3b3129; stroke-width: 2; stroke-linejoin: round; }
.cargo rect { stroke-width: 0.6; stroke-opacity: 0.7; vector-effect: non-scaling-stroke; }

figcaption { display: flex; flex-wrap: wrap; justify-content: center; gap: 0 0.4rem; margin-top: 0.35rem; color: inherit; font-size: 0.72rem; }

.legend { display: flex; flex-wrap: wrap; justify-content: center; gap: 0.1rem 1rem; margin: 0.25rem 0 0; padding: 0; font-size: 0.8rem; list-style: none; }
.legend li { margin: 0; }
