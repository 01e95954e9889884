.gauges {
  position: absolute;
  top: 12px;
  left: 12px;
  display: flex;
  gap: 0.4rem;
  margin: 0;
  padding: 0.45rem 0.9rem;
}

.gauges > div {
  min-width: 4rem;
}

dt,
small {
  display: block;
  color: var(--faint);
  font-size: 0.75rem;
}

dd,
strong {
  margin: 0;
  font-size: 1.05rem;
  font-weight: 700;
  font-variant-numeric: tabular-nums;
}

#pollen {
  color: var(--pollen);
}

.racing,
.practice {
  position: absolute;
  top: 76px;
  left: 12px;
  margin: 0;
  padding: 0.2rem 0.9rem;
  color: var(--ghost);
  font-size: 0.85rem;
}

.racing strong {
  font-size: inherit;
}

/* A practice run always has a rival, so this goes below her. */
.practice {
  margin-top: 2.1rem;
  color: var(--honey);
}

.spin {
  position: absolute;
  top: 12px;
  left: 50%;
  translate: -50%;
  display: flex;
  align-items: center;
  gap: 0.6rem;
  width: 12.5rem;
  padding: 0.45rem 0.9rem;
  transition: background 0.3s;
}

.spin :global(svg) {
  flex: none;
  width: 2rem;
  height: 2rem;
  color: var(--honey);
  transition: rotate 0.5s;
}

.leftward :global(svg) {
  rotate: 180deg;
}

.reversing {
  background: #a3300f;
}

.reversing small {
  color: var(--cream);
}

@media (width < 760px) {
  .gauges {
    gap: 0;
    padding-inline: 0.7rem 0.3rem;
  }

  .spin {
    top: 76px;
    left: 12px;
    translate: none;
  }

  .racing,
  .practice {
    top: 140px;
  }
}

/* A small phone on its side has no room below the gauges, but has some beside them. */
@media (440px <= width < 760px) and (height < 480px) {
  .practice {
    top: 12px;
    left: calc(12px + 13.6rem);
    max-width: calc(100% - 30px - 19.6rem);
    margin-top: 0;
    padding-inline: 0.6rem;
  }
}

@media (width < 360px) {
  .gauges {
    padding-inline: 0.5rem 0;
  }

  .gauges > div {
    min-width: 3.7rem;
  }

  dd {
    font-size: 0.95rem;
  }
}
