# Gene Track Browser

A web page for genetics students. It shows chromosome 7 of the lantern moth, an invented animal:
2,400,000 letters, with 111 genes running in both directions. Change one letter, and it says for
each version of the gene whether the protein is **unchanged**, **altered** or **cut short**.

It's written in Stet and has no server. Stet's pages are experimental, and this one has been tried
only in Chromium.

    stet run --watch    # serves the page; needs Node 22.15 or later
    stet test           # runs the tests, some of them in Chromium
    stet prove          # proves the claims
    stet release        # writes the site to site/dist

## Using it

- Drag to move, and scroll or pinch to zoom from gene density down to single letters.
- Click an exon to reach its letters, then choose a new letter. Or start from one of six examples.
  The squares under the letters preview every possible change.
- **Shrink gaps** squeezes the long gaps, while the ruler keeps true positions.
- **Measure** lays a tape between two clicks. From afar, it catches on the ends of exons.
- Search for a gene (`MOON5`), a position, a range, or a coding position (`GLOW6.2 c.50`).
- The address holds the view and the changed letter, so a link shares them. **Guide** lists the keys.

## The rules that it keeps

**A coding position converts to a chromosome position and back.** This is proved both ways round, on
both strands and for any exons, and so is that it's the same letter in the joined message as on the
chromosome. That the reverse strand has the right partner letters is only tested.

**A triplet split between two exons is read as one.** It's proved that reading goes on to the very
next letter of an exon, however long the gap, and that each amino acid comes from its triplet's
three letters wherever they lie. That also holds after a letter of an exon is changed.

**Shrinking the gaps never changes a measured distance.** It's proved that, at any stage of
shrinking, each letter keeps some room on the axis, and that pointing anywhere in the room of two
letters gives their true distance. Turning pixels into places on the axis, catching on an exon's
end, and the ruler's marks are only tested.

**The verdict.** The protein is made again from the changed letters, and compared with the usual
one. It's proved that "unchanged" means that they're the same, that "cut short" means that it's
shorter, that reading ends at the first stop, and that a change outside a version's exons and splice
signals leaves its protein alone. These are only tested: the genetic code (against NCBI's table 1),
finding splice signals, what a lost signal, start or stop does, and that the preview squares agree
with the full answer.

The proofs are about calls that return. The invented genes, the explanations, and all that the page
draws or does with a gesture are tested, not proved.

## What the brief left open

- One letter is changed at a time. Choosing another letter puts the last one back.
- If the GT or AG at the end of a gap is changed, the gap stays in the message. If the starting ATG
  is changed, there's no protein, which counts as cut short. A longer protein counts as altered.
  A change never makes a new start or a new splice signal. Real cells are less tidy.
- If a gap stays in the middle of a split start or stop, its letters are read like any others. So
  AT and the G of the gap's GT still start a protein, at the usual A.
- Neighboring letters are 1 apart, so the letters on either side of a gap of 100 are 101 apart.
- The tape catches on an exon's end from as many letters away as fill 6 pixels with the gaps open,
  whichever way the switch is. Nothing catches in a view whose letters can be read with the gaps
  shrunk, since a letter that can be read is taken as it's clicked.
- A gap is long if it has over 100 letters, and the stretches between genes count. Its first and
  last 8 letters never shrink. Going to a letter in the shrunk part turns the switch off.
- Genes don't overlap, and have up to three versions.

## The code

In site/src, genetics/ and layout/ have the rules, with no vars or views. state/ has what the page
remembers, track/ draws the main picture, and panels/ has the tabs below it.

It uses Stet's look, icons, gestures, data tables, tabs, combobox, dialog, toasts, tooltips and
shortcuts. It leaves out extra/zoomable, which scales one picture both ways, since the track zooms
along one axis and draws different things at each scale. It leaves out extra/panes too, since the
track has a fixed height.
