.tally { display: grid; grid-template-columns: repeat(3, 1fr); gap: 0.9rem; margin: 0; }
.tally div {
  display: flex;
  justify-content: space-between;
  padding-bottom: 0.45rem;
  font-size: 0.8rem;
  background: linear-gradient(90deg, #ff7a1f var(--done), #ffffff1f 0) bottom / 100% 3px no-repeat;
}
dt { color: var(--muted-foreground); font-weight: 400; }
dd { margin: 0; font-variant-numeric: tabular-nums; }
