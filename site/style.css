@import "stet/look";

@palette { color: #ff7a1f; gray: warm }

:root {
  --font-heading: "Iowan Old Style", "Palatino Linotype", Palatino, Georgia, "Liberation Serif", serif;
  --night: #0e090b;
  --chalk: #fff6ea;
}

body { background: var(--night); }

.game { display: grid; grid-template: "stage" 1fr "toolbar" auto; height: 100dvh; }
