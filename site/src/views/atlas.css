.opener { white-space: nowrap; }
.atlas { width: min(38rem, 100vw - 1.5rem); max-width: none; }

.range { display: flex; flex-wrap: wrap; align-items: center; gap: 0.4rem 1rem; }
p { flex: 0 0 8.5rem; margin: 0; line-height: 1.25; }
small { display: block; color: var(--muted-foreground); }

.lakes { flex: 1 0 16rem; display: grid; grid-template-columns: repeat(8, 1fr); gap: 0.35rem; }
.lake { min-width: 0; height: 2.5rem; padding: 0; }
.lake[aria-current] { box-shadow: 0 0 0 2px var(--chalk); }

/* As in ordinary colors, a solved lake is filled, and the one that's open has a ring. */
@media (forced-colors: active) {
  .lake { forced-color-adjust: none; color: ButtonText; background: ButtonFace; border-color: ButtonText; }
  .lake.primary { color: ButtonFace; background: ButtonText; }
  .lake[aria-current] { box-shadow: 0 0 0 1px Canvas, 0 0 0 4px Highlight; }
  .lake:focus-visible { outline-color: CanvasText; }
}
