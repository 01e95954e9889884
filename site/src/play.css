.play {
  /* The panels and the tools keep this far from the window's edges, and this far apart. */
  --inset: 12px;
  --panel-gap: 6px;

  /* Room for Replay and Pause, at their size on a touch screen. gauges.css keeps clear of it. */
  --tools-width: 6rem;

  position: fixed;
  inset: 0;
  overflow: hidden;
  user-select: none;
  -webkit-user-select: none;
}

.stage {
  width: 100%;
  height: 100%;
  touch-action: none;
}

.tools {
  position: absolute;
  top: var(--inset);
  right: var(--inset);
  display: flex;
  gap: var(--panel-gap);
}

.map {
  position: absolute;
  top: 62px;
  right: 8px;
  width: min(22vmin, 170px);
  height: min(22vmin, 170px);
}

.curtain {
  position: absolute;
  inset: auto 0 18%;
  margin: 0;
  padding: 1rem;
  font-size: 1.2rem;
  text-align: center;
  background: linear-gradient(to right, transparent, var(--panel) 30% 70%, transparent);
}

.curtain strong {
  display: block;
  color: var(--honey);
  font: italic 700 clamp(2rem, 8vmin, 4rem) / 1.1 var(--font-heading);
}

/* They share a line where they fit, so that the pause is no taller on a phone that's on its side. */
hgroup {
  display: flex;
  flex-wrap: wrap;
  align-items: baseline;
  justify-content: space-between;
  gap: 0 1rem;
  margin-bottom: 0.5rem;
}

hgroup :global(> *) {
  margin: 0;
}

label {
  margin-top: 1rem;
}

.choices {
  display: grid;
  grid-template-columns: 1fr 1fr;
  gap: 0.5rem;
  margin-top: 1rem;
}

.choices button {
  width: 100%;
  padding-inline: 0.3rem;
}

.advice {
  position: absolute;
  inset: auto 0 0;
  display: grid;
  justify-items: center;
  gap: 0.6rem;
  padding: 2rem 1rem 1.2rem;
  text-align: center;
  background: linear-gradient(transparent, rgb(16 10 5 / 0.9) 45%);
  pointer-events: none;
  transition: opacity 0.5s;
}

.advice.hidden {
  opacity: 0;
}

.advice p {
  margin: 0;
  font-size: 1.1rem;
}

.advice strong {
  color: var(--honey);
}

/* On a touch screen, the advice moves above the thumbs' controls, or between them. */
@media (any-pointer: coarse) {
  .advice {
    padding-bottom: 7rem;
  }

  .advice p {
    font-size: 0.95rem;
  }
}

@media (any-pointer: coarse) and (orientation: landscape) {
  .advice {
    padding: 1rem 8.5rem 0.6rem 12.5rem;
  }
}
