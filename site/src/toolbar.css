.toolbar {
  display: flex;
  flex-wrap: wrap;
  align-items: center;
  gap: 6px 14px;
  padding: 6px var(--gutter) 10px;
}

.zoom { display: flex; }

p {
  display: flex;
  flex: 1 1 17rem;
  gap: 10px;
  margin: 0;
  font-variant-numeric: tabular-nums;
  white-space: nowrap;
}

@media (width < 480px) {
  .toolbar { justify-content: space-between; column-gap: 4px; }
  .segmented button { padding-inline: 7px; }
  p { flex-basis: 100%; }
}
