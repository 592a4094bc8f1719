.toolbar {
  grid-area: toolbar;
  display: flex;
  flex-wrap: wrap;
  align-items: center;
  justify-content: center;
  gap: 0.5rem clamp(0.25rem, 1.5vw, 1.25rem);
  padding: 0 0.5rem 1.25rem;
}

.segmented [aria-pressed="true"] { color: var(--night); background: var(--chalk); }
.history { display: flex; }

@media (max-width: 430px) {
  .segmented :global(svg) { display: none; }
}

@media (forced-colors: active) {
  .segmented [aria-pressed="true"] { color: HighlightText; background: Highlight; }
}
