.practice {
  color: var(--honey);
}
