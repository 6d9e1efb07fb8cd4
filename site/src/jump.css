.jump { display: none; }

/* It floats above the totals for as long as its section is in sight. The width is `jump_width` in jump.stet. */
@media screen and (max-width: 719px) {
  .jump { position: sticky; bottom: calc(var(--bottom-bar-height) + 1rem); z-index: 4; display: flex; width: fit-content; margin: 0 0 0.6rem auto; border-radius: 2rem; box-shadow: 0 2px 8px #0005; }
}
