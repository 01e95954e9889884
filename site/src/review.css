.review {
  display: grid;
  align-content: space-between;
  gap: 0.7rem;
  box-sizing: border-box;
  max-width: 110rem;
  min-height: 100dvh;
  margin: auto;
  padding: 0.9rem clamp(0.7rem, 2vw, 2rem);
  outline: none;
}

header {
  display: flex;
  flex-wrap: wrap;
  align-items: center;
  justify-content: space-between;
  gap: 0.5rem 1rem;
}

h1 {
  margin: 0;
  font-size: clamp(1.25rem, 3vw, 1.8rem);
}

p {
  display: flex;
  flex-wrap: wrap;
  gap: 0 1rem;
  margin: 0;
  color: var(--faint);
  font-size: 0.9rem;
}

#verdict,
#practice {
  color: var(--ghost);
}

@media (width < 480px) {
  .row {
    flex: 1 0 100%;
  }

  .row :global(> button) {
    flex: 1 0 auto;
    padding-inline: 0.5rem;
  }
}
