.stage { grid-area: stage; position: relative; min-height: 0; user-select: none; }

canvas {
  position: absolute;
  inset: 0;
  width: 100%;
  height: 100%;
  touch-action: none;
  -webkit-tap-highlight-color: transparent;
}

.notice {
  position: absolute;
  inset: auto 0.5rem 0.5rem;
  width: fit-content;
  margin: 0 auto;
  padding: 0.4rem 1rem;
  border-radius: 1rem;
  color: var(--night);
  background: var(--chalk);
  font-size: 0.9rem;
  pointer-events: none;
}
.notice.silent { opacity: 0; }

canvas.aimed { cursor: pointer; }
canvas:focus-visible { outline: 1px solid #ffffff55; outline-offset: -8px; }
