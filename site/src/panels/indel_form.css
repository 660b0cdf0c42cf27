form { display: grid; flex: 0 1 16rem; grid-template-columns: 1fr 5rem; gap: 2px 8px; }
form button { grid-area: 2 / 2; justify-self: stretch; }

label {
  grid-area: 1 / 1 / 3 / 3;
  grid-template: subgrid / subgrid;
  gap: inherit;
  font: inherit;
}

input { grid-area: 2 / 1; min-width: 0; }
label span { grid-column: span 2; }

p { flex: 1 1 18rem; margin: 0; overflow-wrap: anywhere; }
.moved { padding-left: 10px; border-left: 3px solid var(--primary); }

@media (width < 720px) {
  form { flex-grow: 1; }
}
