.thumbs {
  position: absolute;
  inset: auto 14px 18px;
  display: none;
  justify-content: space-between;
  pointer-events: none;
}

@media (any-pointer: coarse) {
  .thumbs {
    display: flex;
  }
}

.rocker,
.jump {
  pointer-events: auto;
  touch-action: none;
}

.rocker {
  display: flex;
  gap: 6px;
}

.rocker span,
.jump {
  display: grid;
  place-items: center;
  width: 5rem;
  height: 5rem;
  border: 2px solid rgb(255 226 160 / 0.4);
  border-radius: 1.4rem;
  background: rgb(22 14 8 / 0.6);
  font-size: 1.8rem;
}

.jump {
  width: 6.5rem;
  font-size: 1.1rem;
  font-weight: 700;
}

.rocker .held,
.jump.held {
  color: #2b1a10;
  background: var(--honey);
}
