.jump { display: none; }

/* It floats above the totals for as long as its section is in sight. */
@media screen and (max-width: 719px) {
  .jump { position: sticky; bottom: calc(4.25rem + var(--warning-height)); z-index: 4; display: flex; width: fit-content; margin: 0 0 0.6rem auto; border-radius: 2rem; box-shadow: 0 2px 8px #0005; }
}
