.kinds { --picture-size: 2.25rem; display: grid; grid-template-columns: 1fr 1fr; gap: 0.5rem; }
.kinds button { justify-content: start; height: auto; padding: 0.4rem 0.6rem; }
