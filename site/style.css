@import "stet/look";

@palette { color: #ff7a1f; gray: warm }

:root {
  --font-heading: "Iowan Old Style", "Palatino Linotype", Palatino, Georgia, "Liberation Serif", serif;
  --night: #0e090b;
}

body { background: var(--night); }

.game { display: grid; height: 100dvh; }
