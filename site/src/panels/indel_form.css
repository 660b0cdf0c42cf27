form { display: grid; grid-template-columns: 1fr 5rem; gap: 2px 8px; }
form button { grid-area: 2 / 2; }

label {
  grid-area: 1 / 1 / 3 / 3;
  grid-template: subgrid / subgrid;
  gap: inherit;
  font: inherit;
}

input { grid-area: 2 / 1; min-width: 0; }
label span { grid-column: span 2; }

p { margin: 0; overflow-wrap: anywhere; }
.moved { padding-left: 10px; border-left: 3px solid var(--primary); }
