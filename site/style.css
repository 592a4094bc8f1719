@import "stet/look";

@palette { color: #ff7a1f; gray: warm }

:root {
  --font-heading: "Iowan Old Style", "Palatino Linotype", Palatino, Georgia, "Liberation Serif", serif;
  color-scheme: dark;
  --night: #0e090b;
  --chalk: #fff6ea;
}

body { background: var(--night); }

.game {
  display: grid;
  grid-template:
    "stage masthead" auto
    "stage panel" minmax(0, 1fr)
    "toolbar panel" auto / minmax(0, 1fr) clamp(19rem, 31vw, 25rem);
  height: 100dvh;
  background: var(--night);
}

.masthead { grid-area: masthead; display: grid; gap: 0.8rem; padding: 1.4rem 1.5rem 1rem 0.5rem; }
.masthead h1 { margin: 0; font-size: clamp(1.25rem, 2.4vw, 1.95rem); font-weight: 500; line-height: 1.1; }
.masthead em { color: #ff9440; white-space: nowrap; text-shadow: 0 0 22px #ff4d0099; }
.masthead nav { display: flex; justify-content: space-between; gap: 0.25rem; }

dialog { background: linear-gradient(160deg, #251513, #171011); }
/* Forced colors drop the gradient, which would leave nothing behind a dialog's words. */
@media (forced-colors: active) {
  dialog { background: Canvas; }
}
.dialog-title h2 { font-size: 1.4rem; }
.dialog-title { display: flex; align-items: center; justify-content: space-between; }
h2 { font-family: var(--font-heading); }

.panel {
  grid-area: panel;
  display: flex;
  flex-direction: column;
  gap: 1rem;
  padding: 0 1.5rem 1.4rem 0.5rem;
  overflow-y: auto;
}

@media (max-width: 640px), (orientation: portrait) {
  .game {
    grid-template: "masthead" auto "stage" min(96vw, 58svh) "toolbar" auto "panel" auto / minmax(0, 1fr);
    height: auto;
  }

  .masthead { grid-template-columns: 1fr auto; align-items: center; padding: 0.75rem 1rem 0.25rem; }
  .panel { padding: 0 1rem 1.5rem; }
}
