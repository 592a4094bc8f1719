.legend { display: grid; gap: 0.9rem; margin: auto 0 0; padding: 0; list-style: none; }
li { display: grid; grid-template-columns: 2.25rem 1fr; gap: 0.25rem 0.8rem; align-items: center; margin: 0; }
.sign { grid-row: span 2; }
p { margin: 0; font-size: 0.85rem; }
strong { text-transform: capitalize; }
span { color: var(--muted-foreground); }
.pairs { display: grid; grid-template-columns: repeat(5, minmax(0, 2.9rem)); gap: 0.7rem; }
