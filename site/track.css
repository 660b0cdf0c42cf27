#track {
  display: block;
  width: 100%;
  background: var(--sheet);
  box-shadow: 0 0 0 1px var(--rule);
  font-size: 12px;
  font-variant-numeric: tabular-nums;
  text-anchor: middle;
  cursor: pointer;
  outline-offset: -2px;
  scroll-margin-top: 3rem;
  touch-action: pan-y;
  user-select: none;

  &:active { cursor: grabbing; }

  /* Chromium rings an SVG that has the focus even after a click. */
  &:focus:not(:focus-visible) { outline: none; }
}

.ruler {
  line { stroke: var(--rule); }
  path { stroke: var(--muted-foreground); opacity: 0.7; }
  text { fill: var(--muted-foreground); font-size: 11px; }
}

.strand > line { stroke: var(--tone); stroke-width: 2; opacity: 0.35; }
.stripes { fill: color-mix(in srgb, var(--tone) 60%, var(--sheet)); }

.gene {
  path { fill: var(--tone); }
  text { fill: var(--sheet); font-weight: 600; }
}

.letter {
  rect { fill: color-mix(in srgb, var(--tone) 36%, var(--sheet)); stroke: var(--sheet); }
  text { fill: var(--foreground); font: 600 13px var(--font-letters); }
}

.deleted {
  rect { fill: var(--sheet); opacity: 0.5; }
  line { stroke: var(--cut-short); stroke-width: 2; }
}

.inserted path, .raised path { fill: var(--new); stroke: var(--new); stroke-width: 2; }
.tray { fill: none; stroke: var(--new); stroke-width: 1.5; }

#hatching path { stroke: var(--rule); stroke-width: 1.2; opacity: 0.7; }
.folds { fill: url(#hatching); }

.lane {
  .name { fill: var(--tone); font-weight: 600; text-anchor: start; }
  .name tspan { fill: var(--verdict); font-weight: 700; }
  .exon { fill: color-mix(in srgb, var(--tone) 50%, var(--sheet)); }
  .retained { fill: var(--lantern); opacity: 0.6; }
  .coding { fill: var(--tone); }
  .coding.tiled { fill: var(--sheet); }
  .fade { fill: var(--sheet); opacity: 0.7; }
  .new-run { fill: var(--new); }
}

.gap {
  path { fill: none; stroke: var(--tone); stroke-width: 1.2; opacity: 0.7; }
  text { fill: var(--muted-foreground); font-size: 10.5px; }
}

.triplet {
  rect { fill: color-mix(in srgb, var(--tone) 16%, var(--sheet)); stroke: var(--sheet); }
  text { fill: var(--foreground); font-size: 11.5px; }

  &.even rect { fill: color-mix(in srgb, var(--tone) 30%, var(--sheet)); }
  &.parted rect { fill: color-mix(in srgb, var(--lantern) 42%, var(--sheet)); }
  &.first rect { fill: var(--tone); }
  &.last rect { fill: var(--foreground); }
  &.new rect { fill: var(--new); }
  &.new.last rect { fill: var(--cut-short); }
  &.new.parted rect { stroke: var(--lantern); stroke-width: 2; }
  &.unread { opacity: 0.3; }
  &:is(.first, .last, .new) text { fill: var(--sheet); font-weight: 600; }
}

.caption { fill: var(--muted-foreground); text-anchor: start; }
.landmark { fill: var(--muted-foreground); }

.bin {
  rect { fill: var(--lantern); stroke: var(--sheet); stroke-width: 2; }
  text { fill: var(--muted-foreground); }
}

.joined {
  path { fill: var(--tone); opacity: 0.12; }
  rect { fill: var(--tone); stroke: var(--sheet); }
  text { fill: var(--sheet); font-size: 11px; font-weight: 600; }
}

#overview {
  display: block;
  width: 100%;
  cursor: ew-resize;
  touch-action: pan-y;

  .bands { fill: var(--lantern); clip-path: url(#arms); shape-rendering: crispEdges; }
  .outline { fill: none; stroke: var(--muted-foreground); }
  .marker { fill: none; stroke: var(--foreground); stroke-width: 2; }
}

.chosen-letter {
  .beam { fill: var(--foreground); opacity: 0.09; }
  .beam.thin { opacity: 0.8; }
  .ring { fill: none; stroke: var(--foreground); stroke-width: 2; }
}

.what-if tspan { fill: var(--verdict); }

.square {
  rect { fill: color-mix(in srgb, var(--verdict) 12%, var(--sheet)); stroke: var(--sheet); }
  text { fill: var(--verdict); font: 10px var(--font-letters); }

  &.altered rect { fill: color-mix(in srgb, var(--lantern) 32%, var(--sheet)); }
  &.cut_short rect { fill: var(--verdict); }
  &.cut_short text { fill: var(--sheet); }
  &:hover rect { stroke: var(--foreground); }
}

#track.measuring { cursor: crosshair; }

.tape {
  path, line { stroke: var(--foreground); stroke-width: 1.5; }
  path { stroke-dasharray: 4 3; }
  rect { fill: var(--foreground); }
  text { fill: var(--sheet); font-weight: 600; }
}

.tape-reading {
  margin: 0;
  padding: 0 var(--gutter);
  background: color-mix(in srgb, var(--lantern) 30%, var(--sheet));
  line-height: 2.2;
  text-align: center;
}
