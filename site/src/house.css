.house { --wall: light-dark(#3b3129, #5d5246); overflow: hidden; border-radius: 1rem; }

.above-ground {
  padding: 1.25rem 1.25rem 0;
  background: var(--sky);
}
.below-ground { padding: 0 1.25rem 1.1rem; background: linear-gradient(#7db56b 0.5rem, light-dark(#c9ab84, #3a2f24) 0); }

.roof {
  display: block;
  width: calc(100% + 1.5rem);
  max-width: none;
  margin: 0 -0.75rem -2px;
  stroke: var(--wall);
  stroke-width: 2;
  stroke-linejoin: round;
}

.storey { padding: 2px 3px 0; background: var(--wall); }
.rooms { display: flex; flex-wrap: wrap; gap: 3px; min-height: 2rem; }
.slab { display: block; color: #f3e9d8; font-size: 0.68rem; line-height: 1.5; text-align: center; }

/* A room's size doesn't depend on what's in it, so that nothing shifts under a finger that's tapping. */
.room {
  display: flex;
  flex: 1 1 30%;
  flex-direction: column;
  align-items: stretch;
  justify-content: space-between;
  min-width: 0;
  height: 6rem;
  padding: 0.35rem 0.45rem 0;
  border-radius: 0;
  background: color-mix(in srgb, var(--room) 24%, var(--card));
}
.room:hover { background: color-mix(in srgb, var(--room) 36%, var(--card)); }
.room[aria-pressed="true"] { box-shadow: inset 0 0 0 3px var(--primary-text); }
.room[aria-pressed="true"] b { background: var(--primary); color: var(--primary-foreground); }

.sign { display: flex; flex-wrap: wrap; align-items: baseline; justify-content: space-between; white-space: nowrap; }
.sign b { overflow: hidden; padding: 0 0.3rem; border-radius: 0.3rem; font-size: 0.8rem; text-overflow: ellipsis; }
.sign small { padding-inline: 0.3rem; color: inherit; font-size: 0.7rem; }

.furniture { --picture-size: 2.6rem; display: flex; justify-content: center; padding-inline: 0.75rem; overflow: hidden; }
.furniture span { display: flex; flex: 0 1 2.6rem; justify-content: center; min-width: 0; margin-bottom: -1px; animation: var(--pop); }
.furniture .stays { opacity: 0.25; filter: grayscale(1); }

@media (max-width: 45rem) {
  .above-ground { padding-top: 0.5rem; }
  .room { height: 5.25rem; padding-inline: 0.3rem; }
  .sign b { font-size: 0.74rem; }
}
