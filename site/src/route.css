.route { display: grid; grid-template-columns: minmax(0, 1fr); gap: 1.25rem; max-width: 66rem; margin-inline: auto; }

label > span { display: flex; align-items: center; gap: 0.5rem; height: 1.5rem; }
label b { margin-inline-start: auto; }
input[type="range"], input[placeholder] { width: 100%; max-width: none; }

@media (min-width: 45rem) {
  .route { grid-template-columns: repeat(2, minmax(0, 1fr)); }
}
