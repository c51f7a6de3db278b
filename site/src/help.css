ol, ul { display: grid; gap: 0.4rem; margin: 0; padding-left: 1.25rem; }
h3 { margin: 1.1rem 0 0.5rem; font-size: 1rem; }
