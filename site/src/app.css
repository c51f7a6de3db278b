header { display: flex; align-items: center; justify-content: space-between; gap: 0.5rem; }

hgroup p {
  margin: 0;
  color: var(--muted-foreground);
  font-size: 0.75rem;
  letter-spacing: 0.08em;
  text-transform: uppercase;
}

h1 { margin: 0; font-size: clamp(1.05rem, 4vw, 2.2rem); line-height: 1.15; }
h1 b { font-weight: 700; text-transform: capitalize; }
h1 i { color: #c8403a; font-weight: 400; }

nav { display: flex; flex: none; }
nav button { color: var(--ink); }

.object {
  display: grid;
  padding: 0.75rem 1.25rem 1.25rem;
  border-radius: 1.75rem;
  background: #fffdf6;
  box-shadow: 0 0 0 1px #20372c14, 0 1rem 2.5rem -1rem #6b520a40;
}

.works { display: grid; justify-items: center; gap: 0.6rem; }

.tally {
  display: flex;
  margin: 0.75rem 0 0;
  padding-top: 0.9rem;
  border-top: 1px dashed #20372c40;
  text-align: center;
}

.tally div { flex: 1; }

.tally dt {
  color: var(--muted-foreground);
  font-size: 0.75rem;
  letter-spacing: 0.08em;
  text-transform: uppercase;
}

.tally dd { margin: 0; font: 700 1.6rem var(--font-heading); font-variant-numeric: lining-nums; }
