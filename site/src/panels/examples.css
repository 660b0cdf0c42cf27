.welcome { display: grid; grid-template-columns: 20rem 1fr; gap: 14px 24px; }
.examples { display: grid; grid-template-columns: repeat(auto-fit, minmax(13rem, 1fr)); gap: 10px; }

h2 { margin: 0; font-size: 1.3rem; }
p { margin: 8px 0 0; }

button {
  display: grid;
  grid-template-columns: auto 1fr;
  align-content: center;
  gap: 0 12px;
  padding: 14px;
  border: 1px solid var(--rule);
  border-radius: 10px;
  background: var(--sheet);
  text-align: start;
}

button:hover { border-color: var(--primary); }

button b {
  grid-row: span 2;
  align-self: center;
  width: 34px;
  border-radius: 7px;
  background: color-mix(in srgb, var(--tone) 36%, var(--sheet));
  font: 700 1.2rem / 38px var(--font-letters);
  text-align: center;
}

.count { --tone: var(--new); }

@media (width < 1100px) {
  .welcome { grid-template-columns: 1fr; }
}

@media (width < 720px) {
  .examples { grid-template-columns: 1fr; }
}
