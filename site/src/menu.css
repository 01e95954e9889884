.menu {
  display: grid;
  grid-template-columns: minmax(20rem, 31rem) minmax(0, calc(100dvh - 3rem));
  place-content: center;
  align-items: center;
  gap: 1rem clamp(1rem, 4vw, 4rem);
  box-sizing: border-box;
  min-height: 100dvh;
  padding: 1.5rem clamp(1rem, 3vw, 3rem);
  background: radial-gradient(circle at 70% 50%, #4a2c10, #20140c 65%);
}

/* It stays in sight when a small screen scrolls down to the Play button. */
.notice {
  position: sticky;
  top: 0;
  z-index: 1;
  margin: 0;
  padding: 0.6rem 1rem;
  background: #a3300f;
  font-weight: 700;
  text-align: center;
}

.words {
  display: grid;
  gap: 1.4rem;
}

h1 {
  margin: 0 0 0.8rem;
  font-size: clamp(2.3rem, min(6.4vw, 11vh), 5rem);
  line-height: 0.98;
}

em {
  display: block;
  color: var(--honey);
}

hgroup p {
  margin: 0;
  color: var(--faint);
  font-size: 1.1rem;
  line-height: 1.5;
}

.drums {
  display: grid;
  grid-template-columns: 1fr 1fr;
  gap: 0.5rem;
}

.drum {
  display: flex;
  align-items: center;
  justify-content: start;
  gap: 0.7rem;
  padding: 0.55rem 0.7rem;
  border: 1px solid var(--edge);
  border-radius: var(--radius);
  color: var(--cream);
  background: var(--panel);
  text-align: start;
}

.drum:hover,
.drum[aria-pressed="true"] {
  background: #3d2810;
}

.drum[aria-pressed="true"] {
  border-color: var(--honey);
}

small {
  display: flex;
  align-items: center;
  gap: 0.6rem;
  color: var(--faint);
  font-weight: 400;
}

.cell {
  display: grid;
  flex: none;
  place-items: center;
  width: 2rem;
  height: 2.3rem;
  background: #5c3d18;
  font-weight: 700;
  clip-path: polygon(50% 0, 100% 25%, 100% 75%, 50% 100%, 0 75%, 0 25%);
}

[aria-pressed="true"] .cell {
  color: #2b1a10;
  background: var(--honey);
}

.row button {
  min-height: 3rem;
  padding-inline: 1.3rem;
  font-size: 1.05rem;
}

canvas {
  width: 100%;
  aspect-ratio: 1;
  border-radius: 50%;
  box-shadow: 0 1.5rem 4rem rgb(0 0 0 / 0.5);
}

@media (width < 700px) {
  .menu {
    grid-template-columns: minmax(0, 30rem);
    padding-block: 1rem;
  }

  .words {
    gap: 1rem;
  }

  canvas {
    order: -1;
    justify-self: center;
    width: min(100%, 32dvh);
  }

  hgroup p {
    font-size: 0.95rem;
  }

  .drum {
    gap: 0.5rem;
    padding-inline: 0.5rem 0;
    font-size: 0.85rem;
  }

  .row button {
    flex: 1;
    padding-inline: 0.6rem;
    font-size: 0.95rem;
  }
}

@media (height < 480px) and (width >= 700px) {
  .menu {
    padding-block: 0.6rem;
  }

  .words {
    gap: 0.6rem;
  }

  h1 {
    margin-bottom: 0.3rem;
  }

  em {
    display: inline;
  }

  hgroup p {
    font-size: 0.9rem;
  }

  .drums {
    grid-template-columns: repeat(3, auto);
  }

  .drum {
    gap: 0.4rem;
    padding: 0.3rem 0.4rem;
  }
}
