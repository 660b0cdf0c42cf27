/* The three layers that decide where the second half of a double click lands, from the top down. */

/* The track stays over the shield, so that a drag can still begin at the spot. */
:global(#track) { position: relative; z-index: 2; }

.click-shield { position: fixed; z-index: 1; user-select: none; }

/* This keeps any z-index within the tabs from lifting a control over the shield. */
:global(.bench) { isolation: isolate; }
