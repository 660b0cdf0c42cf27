.legend { display: flex; flex-wrap: wrap; gap: 4px 8px; margin: 0; }
.legend span { padding: 0 8px; }

.protein { display: grid; grid-template-columns: 9rem 1fr; gap: 4px 12px; margin-top: 12px; }
h3 { margin: 0; color: var(--tone); font: 600 1rem var(--font-sans); }
small { display: block; font-weight: 400; }

.beads { display: flex; flex-wrap: wrap; align-content: start; gap: 2px 1px; }
button { width: 15px; min-height: 0; font: 12px / 19px var(--font-letters); text-align: center; }
button.tenth { margin-right: 6px; }
button:hover { outline: 2px solid var(--foreground); }
button.new { background: var(--new); color: var(--sheet); font-weight: 700; }
button.lost { background: none; color: var(--muted-foreground); text-decoration: line-through; }

@media (width < 720px) {
  .protein { grid-template-columns: 1fr; }
}
