# Reviews

## 2027-01-08, at e242d30

**No bug found.**

I tried the built page in Chromium:

- About 2,700 names, drawn from all 111 genes, mostly at starts, stops and exons' edges. The address,
  and each version's name, verdict, length and faded stretch, matched a separate model written from
  README.md. Every fifth was reloaded, and kept its cards.
- Odd, huge and misspelled searches, picking a name twice or over an earlier change, a name of 30
  letters on a phone, and the tape with the gaps open and shrunk.
- About 2,000 random clicks, keys, searches, resizes and reloads. Nothing panicked, and each reload
  of a view at rest came back the same.

### For the owner to decide

1. **A reload in the first second after picking a name brings back the earlier change.** From
   `?letter=1845043&del=3`, pick `MOON5.1 c.310C>A`. The cards give it at once, but the address
   waits until the view comes to rest. A reload after 0.9 seconds gave `c.229_231del`, and one after
   1.1 seconds kept the new change. Should the address take a change at once?
2. **A name for coding letters can be answered as a harmless change somewhere else.**
   `GLOW6.1 c.151_152del` and `GLOW6.1 c.152_153insGT` are drawn in the gap, as "Unchanged" and
   "Intronic", with no name on any card. That's the rule for repeats, and the page says that it
   moved the change. But a student who works either by hand gets a frameshift.
3. **That rule can also turn a harmless name into a broken splice signal.** As it's written,
   `DUSK1.3 c.325_326insG` turns that version's split stop from TAA into TGA, which changes nothing.
   That counts as breaking the stop, so the page moves it into the gap's GT, and says "Altered" and
   "Splice site lost". Should a stop that's still a stop count as broken?
4. **Letters inserted just before an exon get a coding position and no name.** With
   `?letter=1902714&strand=reverse&ins=c`, MOON5.1's card gives c.321 and a frameshift. A student
   would write `c.320_321insC`, but that makes another change, at the far end of the gap, which
   leaves MOON5.2 unchanged where this one cuts it short. README.md gives this limit, and the card
   and the Guide don't.
5. **A pasted no-break space makes a name find nothing,** whether it's after `GLOW6.1` or after
   `c.229del`. The text looks just like the advice that's then shown.

## 2027-01-08, again, at 00bd1d0

**No bug found.**

The review above went through names and cards, so I looked at what's drawn, and at the controls. I
tried the built page in Chromium:

- About 1,100 swaps, deletions and insertions, mostly at starts, stops and exons' edges, in windows
  360 to 1,920 pixels wide, with the gaps open and shrunk. Both strands' letters, the ruler, each
  lane's triplets (raised ones too), the verdicts, Proteins and about 16,000 preview squares matched
  a separate model. The model took the page's word for where a repeat moves a change.
- 280 views, from 10 letters to 2,000,000. The ruler's numbers never overlapped, and a tape laid
  between two of them agreed with them, to within its catch.
- Searching and sorting Genes, and searching Genetic code for all 64 triplets.
- Pinches, taps, double clicks, drags that leave the track, the keys at both ends of the chromosome
  and through all the genes, dark mode, and reduced motion. Nothing panicked.

### For the owner to decide

The five cases above still stand, since the code hasn't changed.

1. **With reduced motion, a double click can make a change that nobody asked for.** On the first
   screen, double-click the middle of exon 2 in the joined bar. Usually that chooses 1,843,627. If
   the system asks for less motion there's no flight, so the second click lands on a preview square,
   and the cards say `c.170T>G` and "Altered". A double click on that exon in a lane chooses c.159,
   where one click chooses c.179. Should the second click be ignored there too?
2. **Clicking an inserted amino acid undoes the insertion.** With `?letter=1845042&ins=gca`, click
   the right end of GLOW6.1's raised blue Ala. That chooses 1,845,044, and the change is gone. A
   click on the inserted letters just above it chooses nothing, and one on an amino acid in Proteins
   keeps the change.
3. **Genetic code finds two amino acids for GAT.** It lists aspartic acid, which is right, and also
   glutamic acid (GAA and GAG), whose kind is "Ne**gat**ive". The other 63 triplets find one each.
4. **Proteins can show another gene than the changed one.** From `?letter=1845043&del=1`, open
   Proteins and press Chromosome. It goes by the middle of the view, so GLOW6's cut-short proteins
   give way to MOLT7's whole ones. Should it stay with the changed gene while that's in view?
5. **A range inside a shrunk gap shows none of its letters.** With the gaps shrunk, search for
   `1843000-1843050`. The view becomes 1,842,917 to 1,843,593, with that range hatched out and Zoom
   in disabled. Going to one of those letters would turn the switch off. Should a range do so too?
6. **A short lane on a phone gives no verdict,** though README.md says that each lane does. At 390
   pixels, search for `FLIT5.1 c.10del` and press Gene: FLIT5.2's lane has just its name. Doing
   that in every gene, MOLT11.3 was the only other one. The cards still give the verdicts.
