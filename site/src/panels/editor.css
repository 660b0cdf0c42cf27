.editor { display: grid; grid-template: auto 1fr / 16rem minmax(0, 1fr); gap: 14px 20px; }
.outcomes { display: grid; grid-template-columns: repeat(auto-fit, minmax(16rem, 1fr)); gap: 12px; }
.picker { display: grid; grid-row: span 2; align-content: start; gap: 10px; }
.indel-form { display: flex; flex-wrap: wrap; align-items: end; gap: 10px 16px; }

header { display: flex; align-items: center; justify-content: space-between; }
h2 { margin: 0; font: 600 1.05rem var(--font-sans); }
h2 button { font: inherit; }
p { margin: 0; }

.bases { display: grid; grid-template-columns: repeat(4, 1fr); gap: 8px; }

.bases button {
  flex-direction: column;
  gap: 2px;
  height: 58px;
  padding: 0;
  border: 2px solid transparent;
  background: color-mix(in srgb, var(--tone) 36%, var(--sheet));
  color: var(--foreground);
  font: 700 1.5rem / 1 var(--font-letters);
}

.bases button:hover { border-color: var(--tone); }
.bases button[aria-pressed="true"] { border-color: var(--foreground); }
.bases small { color: inherit; font: 0.68rem var(--font-sans); }

@media (width < 720px) {
  .editor { grid-template: none / minmax(0, 1fr); }
  .picker { grid-row: auto; }
}
