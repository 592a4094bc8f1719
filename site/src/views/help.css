.help { width: min(52rem, 100vw - 1.5rem); max-width: none; }
.parts { display: flex; flex-wrap: wrap; gap: 0 2.5rem; font-size: 0.9rem; }
.parts > div { flex: 1 1 15rem; }
.parts > div:first-child { flex-grow: 6; }
h3 { margin: 0 0 0.4rem; color: #ff9440; font-size: 0.95rem; }
ul { margin: 0 0 1.1rem; padding-left: 1.1rem; }
li { margin: 0.3rem 0; }
