.chart { display: grid; justify-items: center; gap: 0.3rem; margin: 0; }
table { width: auto; margin: 0; border-collapse: separate; border-spacing: 3px; }
tr, th, td { height: auto; padding: 0; border: 0; background: none; text-align: center; vertical-align: middle; }

.bank { padding: 0 0.4rem; color: var(--chalk); font-size: 0.8rem; line-height: 1.2; }
.bank::first-letter { text-transform: uppercase; }
small { display: block; color: var(--muted-foreground); font-size: 0.7rem; font-weight: 400; }

.arrow { display: block; width: 1.5rem; margin: 0 auto; }

.change { min-width: 2.3rem; border-radius: 5px; color: var(--tint, gray); background: #ffffff0d; font-size: 0.82rem; }
.change.fits { color: var(--night); background: var(--tint); font-weight: 700; }

figcaption { color: var(--muted-foreground); font-size: 0.75rem; text-align: center; }

@media (forced-colors: active) {
  .change.fits { forced-color-adjust: none; color: HighlightText; background: Highlight; }
}
