.outcome {
  display: flex;
  flex-direction: column;
  gap: 5px;
  max-width: 36rem;
  padding: 10px 14px;
  border: 1px solid var(--rule);
  border-radius: 10px;
  background: var(--sheet);
}

.outcome.changed { border-color: var(--verdict); }

header { display: flex; align-items: center; justify-content: space-between; min-height: 26px; }
h3 { margin: 0; color: var(--tone); font: 600 1rem var(--font-sans); }
p { margin: 0; }
footer { display: flex; align-items: center; gap: 10px; margin-top: auto; }

.where { display: flex; flex-wrap: wrap; align-items: baseline; justify-content: space-between; column-gap: 10px; }
.change-name { font-weight: 600; overflow-wrap: anywhere; }
.place, .change-name, .bridge, .length { font-size: 0.8rem; }
.triplets { display: flex; flex-wrap: wrap; align-items: center; gap: 4px 8px; }
.spelling { font-weight: 600; white-space: nowrap; }

.spelling b {
  display: inline-block;
  width: 21px;
  margin: 1px;
  border-radius: 4px;
  background: color-mix(in srgb, var(--tone) 36%, var(--sheet));
  font: 600 0.95rem / 26px var(--font-letters);
  text-align: center;
}

.spelling .chosen { box-shadow: inset 0 0 0 2px var(--foreground); }

.protein-bar { display: flex; flex: 1; align-items: center; gap: 1px; height: 16px; }
.protein-bar i { flex-basis: 0; min-width: 4px; height: 10px; border-radius: 3px; }
.kept { background: var(--tone); }
.protein-bar .new { height: 16px; background: var(--new); }
.lost { outline: 1px dashed var(--verdict); outline-offset: -1px; }
