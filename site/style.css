@import "stet/look";

@palette { color: #ffc233; gray: warm }

:root {
  --radius: 12px;
  --font-heading: "Iowan Old Style", "Palatino Linotype", Georgia, serif;
  --honey: #ffc62e;
  --cream: #fff3d6;
  --faint: #cdb896;
  --pollen: #ff8ad8;
  --ghost: #d7e8ff;
  --panel: rgb(22 14 8 / 0.84);
  --edge: rgb(255 226 160 / 0.2);
}

body,
main.dark {
  margin: 0;
  color: var(--cream);
  background: #20140c;
}

h1,
h2 {
  color: var(--cream);
}

button:not(.primary, .plain, .segmented > *) {
  color: var(--cream);
  background: #432c16;
}

button:not(.primary, .plain, .segmented > *):hover:not([aria-disabled="true"]) {
  background: #583a1c;
}

.segmented {
  background: #432c16;
}

button.primary {
  color: #2b1a10;
  background: var(--honey);
  font-weight: 700;
}

.panel {
  border: 1px solid var(--edge);
  border-radius: var(--radius);
  background: var(--panel);
}

.keys {
  display: flex;
  flex-wrap: wrap;
  gap: 0.4rem 1.1rem;
  margin: 0;
  padding: 0;
  list-style: none;
  color: var(--faint);
  font-size: 0.9rem;
}

.keys li {
  margin: 0;
}

.keys kbd {
  margin-right: 2px;
  padding: 0.1rem 0.45rem;
  border: 1px solid var(--edge);
  border-bottom-width: 3px;
  border-radius: 6px;
  color: var(--cream);
  background: #3a2817;
  font: inherit;
}

dialog.paused,
dialog.by-hand {
  width: min(24rem, 92vw);
  border: 1px solid var(--edge);
  background: #20140c;
}

@media (pointer: coarse) {
  .keys {
    display: none;
  }
}

/* This clears the replay's controls. */
.toasts {
  --toasts-inset: auto 1rem 5rem auto;
}

@media (orientation: portrait) and (width < 760px) {
  .toasts {
    --toasts-inset: auto 1rem 10.5rem auto;
  }
}
