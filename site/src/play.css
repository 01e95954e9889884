.play {
  position: fixed;
  inset: 0;
  overflow: hidden;
  user-select: none;
  -webkit-user-select: none;
}

.stage {
  width: 100%;
  height: 100%;
  touch-action: none;
}

.tools {
  position: absolute;
  top: 12px;
  right: 12px;
  display: flex;
  gap: 6px;
}

.map {
  position: absolute;
  top: 62px;
  right: 8px;
  width: min(22vmin, 170px);
  height: min(22vmin, 170px);
}

.advice {
  position: absolute;
  inset: auto 0 0;
  display: grid;
  justify-items: center;
  gap: 0.6rem;
  padding: 2rem 1rem 1.2rem;
  text-align: center;
  background: linear-gradient(transparent, rgb(16 10 5 / 0.9) 45%);
  pointer-events: none;
  transition: opacity 0.5s;
}

.advice.hidden {
  opacity: 0;
}

.advice p {
  margin: 0;
  font-size: 1.1rem;
}

.advice strong {
  color: var(--honey);
}
