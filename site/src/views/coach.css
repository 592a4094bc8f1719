.coach {
  display: grid;
  gap: 0.65rem;
  padding: 1rem 1.1rem 1.1rem;
  border: 1px solid #ffffff1a;
  border-radius: 0.9rem;
  background: linear-gradient(160deg, #251513, #171011);
}

h2 { margin: 0; font-size: 1.25rem; }
p { margin: 0; font-size: 0.92rem; line-height: 1.5; }

.tally { display: grid; grid-template-columns: repeat(3, 1fr); gap: 0.9rem; margin: 0; }
.tally div {
  display: flex;
  justify-content: space-between;
  padding-bottom: 0.45rem;
  font-size: 0.8rem;
  background: linear-gradient(90deg, #ff7a1f var(--done), #ffffff1f 0) bottom / 100% 3px no-repeat;
}
dt { color: var(--muted-foreground); font-weight: 400; }
dd { margin: 0; font-variant-numeric: tabular-nums; }

.bad-link {
  padding: 0.5rem 1rem;
  border: 1px solid transparent;
  border-radius: 0.9rem;
  color: var(--night);
  background: var(--chalk);
}

.buttons { display: flex; flex-wrap: wrap; gap: 0.5rem; margin-top: 0.2rem; }

/* Under the lake, there's only room for the words and the buttons without scrolling. */
@media (max-width: 640px), (orientation: portrait) {
  .bad-link, .coach { order: -1; }
  .coach :global(.chart) { order: 1; }
}
