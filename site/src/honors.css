.honors,
.honor {
  display: inline-flex;
  align-items: center;
  gap: 0.3rem;
}

.honors {
  column-gap: 0.6rem;
}

.pollen {
  color: var(--pollen);
}

.straight {
  color: #5ee7ff;
}
