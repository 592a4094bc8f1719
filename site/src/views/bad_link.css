.bad-link {
  margin: 0;
  padding: 0.5rem 1rem;
  border: 1px solid transparent;
  border-radius: 0.9rem;
  color: var(--night);
  background: var(--chalk);
  font-size: 0.92rem;
  line-height: 1.5;
}

/* Under the lake, this comes first, as the coach does, so that it shows without scrolling. */
@media (max-width: 640px), (orientation: portrait) {
  .bad-link { order: -1; }
}
