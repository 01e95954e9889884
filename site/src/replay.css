/* Each picture is as large as it can be while the controls stay on the screen. */
.views {
  display: grid;
  grid-template-columns: repeat(2, minmax(0, max(100dvh - 15.5rem, 13rem)));
  justify-content: center;
  gap: 0.5rem 2.5rem;
}

figure {
  margin: 0;
}

canvas {
  display: block;
  width: 100%;
  aspect-ratio: 1;
  border-radius: 50%;
}

figcaption {
  padding-top: 0.3rem;
  text-align: center;
}

h2,
p {
  margin: 0;
}

h2 {
  font-size: 1.3rem;
}

p {
  color: var(--faint);
}

strong {
  color: var(--cream);
}

.transport {
  display: flex;
  flex-wrap: wrap;
  align-items: center;
  justify-content: space-between;
  gap: 0.4rem 1rem;
  padding: 0.5rem 0.8rem;
}

.buttons {
  display: flex;
  gap: 4px;
}

/* The controls wrap before the slider gets too short to choose a moment with. */
.timeline {
  flex: 1 1 10rem;
}

.timeline input {
  display: block;
  width: 100%;
  min-height: 0;
  margin: 0;
}

/* The margin is half of the slider's thumb, so that the marks line up with it. */
.marks {
  position: relative;
  height: 6px;
  margin: 0 8px 3px;
}

.marks span {
  position: absolute;
  min-width: 2px;
  height: 100%;
  border-radius: 3px;
}

#moment {
  color: var(--faint);
  font-variant-numeric: tabular-nums;
}

/* On a phone, each caption goes beside its picture. */
@media (orientation: portrait) and (width < 760px), (height < 480px) {
  figure {
    display: flex;
    align-items: center;
    justify-content: center;
    gap: 0.6rem;
  }

  figcaption {
    flex: 0 0 6.5rem;
    font-size: 0.85rem;
  }

  canvas {
    width: min(100% - 7.1rem, var(--tallest));
  }

  h2 {
    font-size: 1.05rem;
  }

  #moment {
    font-size: 0.8rem;
  }

  .transport {
    column-gap: 0.5rem;
  }

  #play-from-here {
    padding-inline: 0.5rem;
  }
}

@media (height < 480px) {
  .views {
    --tallest: max(100dvh - 11rem, 9rem);
    grid-template-columns: 1fr 1fr;
    gap: 0;
  }

  .from-drum {
    flex-direction: row-reverse;
  }
}

@media (orientation: portrait) and (width < 760px) {
  .views {
    --tallest: max(50dvh - 10.1rem, 12rem);
    grid-template-columns: 100%;
  }

  .timeline {
    flex-basis: calc(100% - 7.5rem);
  }

  .timeline,
  #moment {
    order: -1;
  }

  #play-from-here,
  .segmented,
  .segmented button {
    flex-grow: 1;
  }
}
