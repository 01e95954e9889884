/* Each panel is placed by the sizes of those before it, so if one changes size, change it here too.
   They were measured with text of 16px. --inset, --panel-gap and --tools-width are in play.css. */
.gauges,
.spin,
.racing,
.under-rival {
  /* The gauges and the spin's panel are equally tall, and each makes a row. */
  --gauges-height: 58px;
  --row-height: calc(var(--gauges-height) + var(--panel-gap));
  --second-row: calc(var(--inset) + var(--row-height));
  --third-row: calc(var(--inset) + 2 * var(--row-height));

  /* The height of the rival's panel, with a gap below it. */
  --racing-room: 2.1rem;

  /* The width of the gauges in a window under 760px, with a gap beside them. */
  --gauges-room: 13.6rem;
}

.gauges {
  position: absolute;
  top: var(--inset);
  left: var(--inset);
  display: flex;
  gap: 0.4rem;
  margin: 0;
  padding: 0.45rem 0.9rem;
}

.gauges > div {
  min-width: 4rem;
}

dt,
small {
  display: block;
  color: var(--faint);
  font-size: 0.75rem;
}

dd,
strong {
  margin: 0;
  font-size: 1.05rem;
  font-weight: 700;
  font-variant-numeric: tabular-nums;
}

#pollen {
  color: var(--pollen);
}

.racing,
.under-rival {
  position: absolute;
  top: var(--second-row);
  left: var(--inset);
  margin: 0;
  padding: 0.2rem 0.9rem;
  font-size: 0.85rem;
}

.racing {
  color: var(--ghost);
}

.racing strong {
  font-size: inherit;
}

/* This places the practice notice. A practice run always has a rival, so it goes below her. */
.under-rival {
  margin-top: var(--racing-room);
}

.spin {
  position: absolute;
  top: var(--inset);
  left: 50%;
  translate: -50%;
  display: flex;
  align-items: center;
  gap: 0.6rem;
  width: 12.5rem;
  padding: 0.45rem 0.9rem;
  transition: background 0.3s;
}

.spin :global(svg) {
  flex: none;
  width: 2rem;
  height: 2rem;
  color: var(--honey);
  transition: rotate 0.5s;
}

.leftward :global(svg) {
  rotate: 180deg;
}

.reversing {
  background: #a3300f;
}

.reversing small {
  color: var(--cream);
}

@media (width < 760px) {
  .gauges {
    gap: 0;
    padding-inline: 0.7rem 0.3rem;
  }

  .spin {
    top: var(--second-row);
    left: var(--inset);
    translate: none;
  }

  .racing,
  .under-rival {
    top: var(--third-row);
  }
}

/* A small phone on its side has no room below the gauges, but has some between them and the
   tools. */
@media (440px <= width < 760px) and (height < 480px) {
  .under-rival {
    --after-gauges: calc(var(--inset) + var(--gauges-room));
    --before-tools: calc(var(--panel-gap) + var(--tools-width) + var(--inset));

    top: var(--inset);
    left: var(--after-gauges);
    max-width: calc(100% - var(--after-gauges) - var(--before-tools));
    margin-top: 0;
    padding-inline: 0.6rem;
  }
}

@media (width < 360px) {
  .gauges {
    padding-inline: 0.5rem 0;
  }

  .gauges > div {
    min-width: 3.7rem;
  }

  dd {
    font-size: 0.95rem;
  }
}
