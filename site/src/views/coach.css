.coach {
  display: grid;
  gap: 0.65rem;
  padding: 1rem 1.1rem 1.1rem;
  border: 1px solid #ffffff1a;
  border-radius: 0.9rem;
  background: linear-gradient(160deg, #251513, #171011);
}

h2 { margin: 0; font-size: 1.25rem; }
p { margin: 0; font-size: 0.92rem; line-height: 1.5; }

.buttons { display: flex; flex-wrap: wrap; gap: 0.5rem; margin-top: 0.2rem; }

/* Under the lake, there's only room for the words and the buttons without scrolling. */
@media (max-width: 640px), (orientation: portrait) {
  .coach { order: -1; }
  .coach :global(.chart) { order: 1; }
}
