# Reviews

## 2027-01-08, at e242d30

**No bug found.**

I tried the built page in Chromium:

- About 2,700 names, drawn from all 111 genes, mostly at starts, stops and exons' edges. The address,
  and each version's name, verdict, length and faded stretch, matched a separate model written from
  README.md. Every fifth was reloaded, and kept its cards.
- Odd, huge and misspelled searches, picking a name twice or over an earlier change, a name of 30
  letters on a phone, and the tape with the gaps open and shrunk.
- About 2,000 random clicks, keys, searches, resizes and reloads. Nothing panicked, and each reload
  of a view at rest came back the same.

### For the owner to decide

1. **A reload in the first second after picking a name brings back the earlier change.** From
   `?letter=1845043&del=3`, pick `MOON5.1 c.310C>A`. The cards give it at once, but the address
   waits until the view comes to rest. A reload after 0.9 seconds gave `c.229_231del`, and one after
   1.1 seconds kept the new change. Should the address take a change at once?
2. **A name for coding letters can be answered as a harmless change somewhere else.**
   `GLOW6.1 c.151_152del` and `GLOW6.1 c.152_153insGT` are drawn in the gap, as "Unchanged" and
   "Intronic", with no name on any card. That's the rule for repeats, and the page says that it
   moved the change. But a student who works either by hand gets a frameshift.
3. **That rule can also turn a harmless name into a broken splice signal.** As it's written,
   `DUSK1.3 c.325_326insG` turns that version's split stop from TAA into TGA, which changes nothing.
   That counts as breaking the stop, so the page moves it into the gap's GT, and says "Altered" and
   "Splice site lost". Should a stop that's still a stop count as broken?
4. **Letters inserted just before an exon get a coding position and no name.** With
   `?letter=1902714&strand=reverse&ins=c`, MOON5.1's card gives c.321 and a frameshift. A student
   would write `c.320_321insC`, but that makes another change, at the far end of the gap, which
   leaves MOON5.2 unchanged where this one cuts it short. README.md gives this limit, and the card
   and the Guide don't.
5. **A pasted no-break space makes a name find nothing,** whether it's after `GLOW6.1` or after
   `c.229del`. The text looks just like the advice that's then shown.
