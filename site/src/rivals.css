.against {
  display: flex;
  flex-wrap: wrap;
  align-items: center;
  gap: 0.3rem 0.8rem;
  color: var(--faint);
}

.segmented {
  flex: 1 0 auto;
}

button {
  flex: 1 0 auto;
  min-height: 2.25rem;
  padding-inline: 0.4rem;
}

button[aria-pressed="false"] {
  color: var(--faint);
}
