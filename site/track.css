#track {
  display: block;
  width: 100%;
  background: var(--sheet);
  box-shadow: 0 0 0 1px var(--rule);
  font-size: 12px;
  font-variant-numeric: tabular-nums;
  text-anchor: middle;
  cursor: pointer;
  outline-offset: -2px;
  touch-action: pan-y;
  user-select: none;

  &:active { cursor: grabbing; }
}

.ruler {
  line { stroke: var(--rule); }
  path { stroke: var(--muted-foreground); opacity: 0.7; }
  text { fill: var(--muted-foreground); font-size: 11px; }
}

.strand > line { stroke: var(--tone); stroke-width: 2; opacity: 0.35; }
.stripes { fill: color-mix(in srgb, var(--tone) 60%, var(--sheet)); }

.gene {
  path { fill: var(--tone); }
  text { fill: var(--sheet); font-weight: 600; }
}

.letter {
  rect { fill: color-mix(in srgb, var(--tone) 36%, var(--sheet)); stroke: var(--sheet); }
  text { fill: var(--foreground); font: 600 13px var(--font-letters); }
}
