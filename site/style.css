@import "stet/look";
@import "./track.css";

@palette { color: #0f766e; gray: warm }

:root {
  --font-heading: "Iowan Old Style", "Palatino Linotype", Palatino, Georgia, serif;
  --font-letters: ui-monospace, "SF Mono", Menlo, Consolas, monospace;
  --gutter: clamp(12px, 2vw, 24px);
  --paper: light-dark(#f6f3ec, #12151b);
  --sheet: light-dark(#fffefb, #1a1e27);
  --rule: light-dark(#ddd7ca, #333a48);
  --lantern: light-dark(#f2b01e, #ffd166);
  --new: light-dark(#1d5fd0, #7db4ff);
  --altered: light-dark(#a85f00, #f5b544);
  --cut-short: light-dark(#c0262d, #ff8078);
}

html, body { background: var(--paper); }

/* Strands and letters each set a tone, which the track and the panels both draw with. */
.forward { --tone: light-dark(#0f766e, #4fd1c0); }
.reverse { --tone: light-dark(#6d4bc4, #b69cff); }
.base-a { --tone: #3fa95c; }
.base-c { --tone: #3f8ae0; }
.base-g { --tone: #eba417; }
.base-t { --tone: #e8605a; }

.masthead {
  display: flex;
  flex-wrap: wrap;
  align-items: center;
  gap: 8px;
  padding: 10px var(--gutter) 4px;

  hgroup { display: flex; flex: 1 1 auto; flex-wrap: wrap; align-items: baseline; gap: 0 14px; }
  h1 { font-size: 1.5rem; }
  hgroup p { margin: 0; }
}

.finder { flex: 1 1 12rem; max-width: 19rem; }
.finder input { width: 100%; }
.finder [role="option"] { flex-wrap: wrap; row-gap: 0; padding-block: 4px; }
.finder [role="option"] b { white-space: normal; overflow-wrap: anywhere; }

.bench { --background: var(--paper); padding: 4px var(--gutter) 16px; }
.bench [role="tabpanel"] { margin: 0; padding-top: 14px; }

.unchanged { --verdict: light-dark(#55677d, #9fb0c6); }
.altered { --verdict: var(--altered); }
.cut_short { --verdict: var(--cut-short); }

.verdict {
  padding: 2px 12px;
  border-radius: 999px;
  background: var(--verdict);
  color: var(--sheet);
}

.oily { --chemistry: #c9a227; }
.polar { --chemistry: #3fa98c; }
.positive { --chemistry: #5b7be8; }
.negative { --chemistry: #e0609a; }
.stop { --chemistry: #888; }

.amino {
  border-radius: 4px;
  background: color-mix(in srgb, var(--chemistry) 28%, var(--sheet));
  color: var(--foreground);
}

.spelled { font-family: var(--font-letters); }

.guide { width: min(32rem, 100vw); }
