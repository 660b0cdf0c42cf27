# Gene Track Browser

A web page for genetics students. It shows chromosome 7 of the lantern moth, an invented animal:
2,400,000 letters, with 111 genes running in both directions. Swap a letter, or delete or insert a
few, and it says for each version of the gene whether the protein is **unchanged**, **altered** or
**cut short**.

It's written in Stet and has no server. Stet's pages are experimental, and this one has been tried
only in Chromium.

    stet run --watch    # serves the page; needs Node 22.15 or later
    stet test           # runs the tests, some of them in Chromium
    stet prove          # proves the claims
    stet release        # writes the site to site/dist

## Using it

- Drag to move, and scroll or pinch to zoom from gene density down to single letters.
- Click an exon to reach its letters, then choose a new letter, or delete or insert some. Or start
  from one of eight examples. The squares under the letters preview every possible swap.
- **Shrink gaps** squeezes the long gaps, while the ruler keeps true positions.
- **Measure** lays a tape between two clicks. From afar, it catches on the ends of exons.
- Search for a gene (`MOON5`, or a version's whole name such as `GLOW6.2`), a position, a range, a
  coding position (`GLOW6.2 c.50`), or a change's name (`GLOW6.1 c.229C>T`), which makes the change.
- The address holds the view and the change, so a link shares them. One with a letter and no
  valid view opens on that letter, as a search for it does.
- **Guide** explains the track and the verdicts, and lists the keys.

## The rules that it keeps

The proofs cover the calculations, on both strands. What the page hands to them, and all that it
draws or does with a gesture, is only tested. A version's *message* is its exons joined together,
and the *splice signals* mark where each gap is cut out of it.

**A coding position converts to a chromosome position and back.** This is proved both ways round,
for any exons. It's also proved that the message and the chromosome have the same letter there, and
that the two strands pair A with T and C with G.

**A triplet split between two exons is read as one.** It's proved that reading goes on to the very
next letter of an exon, however long the gap, and that each amino acid comes from its triplet's
three letters wherever they lie. That also holds after a letter of an exon is swapped.

**After any change, the protein is made again from the changed message.** It's proved that:

- There's no protein just when the usual start's A is gone or no longer begins ATG. Otherwise each
  amino acid comes from the next three letters, up to the first stop or the end of the message.
- The splice signals are the two letters at each end of a gap. Swapping or deleting one of those
  letters, or inserting between the two, leaves that gap in the message. No other change does.
- After a deletion or an insertion, the message has the remaining letters of the exons and of any
  gap that stays in, each once and in order. Inserted letters that join it go in at their place.

Which insertions join the message is only tested.

**The verdict compares that protein with the usual one.** It's proved that:

- "Unchanged" means that the two are the same.
- "Cut short" means that there's no protein, or that reading meets a stop earlier in the message
  than the usual stop, however long the protein is. The exception is a protein that still begins
  with the whole usual one. Every other difference is "altered".
- After a swap, a protein is cut short if it's shorter, or if it stops early and has lost any amino
  acid.
- A swap is harmless if it's outside the version's exons and splice signals, or anywhere before
  its start or after its stop.
- A swap in a triplet alters no other amino acid. A lost start leaves no protein, a new stop ends
  it there, a lost stop makes it longer, and any other such swap keeps its length.
- A preview square has the worst verdict that its swap gets in any version.

Where a deleted stop counts as lying is only tested, as are a card's explanation and which amino
acids are shown as kept or new.

**Two deletions or insertions that spell the same chromosome give the same proteins and verdicts.**
This is proved. The page uses one of them to stand for all, and it's proved that this one spells the
same chromosome as the one that was asked for. It's also proved that no gap stays in any version of
the gene, if any of those spellings leaves all its splice signals whole. That a card says "Splice
site lost" just when a gap stays in is only tested. So are which spelling the page picks, and what
counts as breaking a start or a stop.

**A change made by its name is the one that's made by hand.** It's proved that:

- The name on a card stands for the very change that's drawn. Asking for that change draws it
  again, even in a repeat.
- A name that fits a version asks for a change with that same name. If it's a deletion, it asks for
  just the coding letters that it numbers.

In a repeat, the page may then move the change that was asked for. So the card may give another name
or none, and the letters that are deleted may not be coding letters at all.

Which changes get a name and which names fit are only tested. So are a name's spelling, the search
for it, and that a reload keeps the change.

**From afar, a lane fades the coding letters that reading never reaches.** What's proved is that
this agrees with the view up close: a coding letter that's still in the message is faded just if
it's in none of the triplets that the lane shows as read. That those triplets end where reading does
is only tested, as is which deleted letters are faded.

**No change moves a position or a measured distance.** The ruler, the tape and the search are never
given the change. That's tested, and not proved.

**Shrinking the gaps never changes a measured distance.** A tape holds true positions. From afar, a
click may *catch* on the end of an exon nearby. It's proved that:

- At any stage of shrinking, each letter keeps some room, and a click there finds that letter.
- In the same view, clicking the same letters gives the tape the same ends at any stage of
  shrinking, even where it catches.
- The tape catches only on the nearest end that's in reach. That end is never over 32 pixels from
  the clicked letter, as they'd be drawn with the gaps fully shrunk.
- It never catches while letters can be read, with the gaps fully open or fully shrunk.

These proofs are for windows 100 to 50,000 pixels wide. They leave out a 100,000th of a full letter
at each edge of a letter, where rounding may go either way. These are only tested:

- How far the catch reaches within those 32 pixels, and that it goes by what the track really draws.
- Which gaps shrink, and the ruler's marks.
- That the switch leaves a laid tape and the view alone. If keeping the view would zoom in past the
  limit, more letters come into view.

### What the proofs rest on

- Most proofs about verdicts and repeats assume that a version lies within its gene, and runs from
  an ATG to its first stop. It's tested that all 243 of the moth's versions do.
- The genetic code is tested against NCBI's table 1. Finding a letter's gene, and turning a chosen
  letter into a change, are only tested too.
- A proof says nothing about a calculation that crashes. It's proved that converting a position and
  making a changed protein never do, short of running out of stack. Elsewhere, a position or an
  index may be checked only as the page runs.

The tests also compare the answers with two plain models that work on text. One checks the proteins
of all 111 genes, for every swap in a start, a stop or the three letters on each side of an exon's
edge. The other checks deletions and insertions, from which one is used to the words on its cards.
It tries them all over some small genes, around each start, stop and exon's edge of two of the
moth's genes, and at random around those of the rest.

## Deletions and insertions

- A deletion takes 1 to 30 letters, beginning with the chosen one. An insertion puts 1 to 30 letters
  (A, C, G or T, in either case) just after it. Both run the way the chosen strand is read. Anything
  else, even a space, is refused with a reason, as is a deletion past the chromosome's end. The
  change made before then stays.
- The address holds `del=4` or `ins=gat` in place of `to`. It makes no change if it has several of
  the three, even if only one of them is valid.
- Letters inserted between an exon and its gap join the exon. Those just beyond the first or last
  letter of a gene or a version are outside it.
- A change *breaks* a splice signal, a start or a usual stop if it deletes any of its letters, or
  inserts letters that would be read among them. A broken signal leaves its gap in, as changed.
  There's a protein only if the usual start's A remains and still begins ATG.
- Of all the deletions or insertions that spell the same chromosome, the page uses the last, as the
  gene is read, that breaks nothing in any version. If there's none, it uses the last that breaks no
  splice signal in any version, and only if there's none of those, the last of all. If none touches
  a gene, nothing moves. It draws and explains the one that it uses, and says so if that isn't the
  one asked for, going by the chosen strand. The address keeps what was asked.
- A gene gets its cards if any of those touches it, or if the chosen letter is in it.
- Verdicts go as for a swap, so a shorter protein that ends at the usual stop is altered. A deleted
  stop counts as lying where it was. A triplet that begins on an inserted letter is new.
- The reason begins with the first of these that fits: "Splice site lost", "Start lost", why the
  change is harmless, "Stop lost", "Frameshift" and "In frame". A changed protein's card then gives
  what's kept, what's new and the ending. A stop that begins on an inserted letter has no position.
- Deleted letters are struck out on both strands. Inserted letters have no positions, so the ruler,
  the tape, the search, coding positions and the lengths of gaps all go by the usual chromosome.
- Inserted letters hang below the strands, with their triplets raised above each lane, so the track
  is taller while there are any. A click on those letters or on a raised triplet chooses nothing, so
  the insertion stays.

## Names of changes

- A card names the change that's drawn, which in a repeat may not be the one asked for. It uses its
  version's coding positions, and capital letters as the gene reads them.
- There are only four forms: `c.229C>T`, `c.229del`, `c.229_231del` and `c.228_229insGCA`. There's
  no `dup`, `delins` or `inv`, and no number for a letter in a gap, before the start or after the
  stop. So letters that repeat their neighbors are named with `ins`, and a change that fits no form
  has no name.
- A deletion has a name only if all its letters are coding letters of one exon. So `c.320_321del`
  finds nothing if a gap lies between those two.
- An insertion has a name only if it comes just after a coding letter, other than the stop's last.
  After an exon's last letter, the second number is the next exon's first. Letters inserted just
  before an exon have no name, since the same one would stand for two different changes.
- A name can be searched for after a version, after a gene, or alone for the gene nearest the middle
  of the view, in either case. Before a name or a coding position, a colon may replace the space.
- The list offers each version that the name fits. Picking one goes to the name's first letter,
  chooses it on the gene's strand, and makes the change in place of any earlier one. A plain coding
  position only chooses its letter.
- A name finds nothing if its usual letter is wrong or is swapped for itself, if its second number
  isn't above the first (by exactly one, for an insertion), if a number is 0 or past the stop, or if
  it has over 30 letters. The change made before then stays.

## Other rules and limits

- There's one change at a time. Choosing another letter undoes it, but choosing the same one or its
  partner doesn't.
- After any change, each lane of its gene gives the verdict, and has the triplets as they're now
  read, through to where reading ends. New amino acids are blue, with a yellow outline if their
  triplet is split. From afar, or in a shrunk gap, they're a blue bar. The usual triplets that
  reading never reaches are faded, and so are all of them if the start is lost. From afar, the tall
  part of the exons is faded in the same way, from where reading ends to the usual stop.
- Proteins strikes out every usual amino acid that isn't kept. While there's a change, clicking an
  amino acid goes to it and chooses no letter, so the change stays.
- In Genetic code, a search that's one whole triplet of A, C, G and T lists just what it means.
  Either case will do, and spaces around it don't count. Any other search looks in every column.
- If the GT or AG at the end of a gap is broken, the gap stays in the message. If a letter of the
  starting ATG is swapped, there's no protein.
- A change never makes a new start or a new splice signal, so a new ATG before the usual one leaves
  the protein unchanged. Real cells are less tidy.
- A message with no stop is read to its end, and its protein is altered.
- If a gap stays in the middle of a split start or stop, its letters are read like any others. So
  AT and the G of the gap's GT still start a protein, at the usual A.
- An amino acid is shown as kept if its triplet begins where one of the usual protein's does, and
  means the same. Any other is new, even if the two proteins happen to be spelled alike there.
- When a deletion, an insertion, a broken splice signal or a lost stop changes a protein, its card
  counts the kept and the new amino acids. It says whether reading ends at the usual stop, at
  another or with none. Another stop is given by its first letter as it's read, and is "in the gap"
  if that letter is. If no protein is begun, the card says just that.
- The dashed end of a cut-short protein's bar stands for the usual amino acids that aren't kept.
- While the view is moving, a key or a zoom button skips to the end of the move and acts there. A
  click on the track is ignored during a flight.
- After a click on the track, a second one at the same spot within half a second does nothing, even
  if a button has moved under it. The same spot is within 5 pixels in the window, or 16 for a
  finger, and the time runs from the last release to the next press. Measure takes both clicks.
- Neighboring letters are 1 apart, so the letters on either side of a gap of 100 are 101 apart.
- The tape catches on an exon's end from as many letters away as fill 6 pixels with the gaps open,
  but only if the two letters' middles would be at most 32 pixels apart with the gaps fully shrunk.
  Both limits hold whichever way the switch is. The nearest such end in letters wins, or the left
  one in a tie. Nothing catches in a view whose letters can be read with the gaps shrunk, since a
  letter that can be read is taken as it's clicked.
- The address has the chosen letter and the change within a tenth of a second, even while the view
  is moving. During a flight it has the view at the flight's end, so a reload on the way to a letter
  opens on it. A drag or a pinch gets there once the view is at rest.
- The address doesn't hold the tape, so a reload loses it.
- The tape has no cursor for the keyboard. Enter puts an end in the middle of the view, so the keys
  can't reach the half screen of letters at each end of the chromosome.
- A gap is long if it has over 100 letters, and the stretches between genes count. Its first and
  last 8 letters never shrink. Going to a letter in the shrunk part turns the switch off.
- Genes don't overlap, and have up to three versions.

## The code

In site/src, genetics/ and layout/ have the rules, with no vars or views, and genetics/proofs/ has
the lemmas about a change. state/ has what the page remembers, track/ draws the main picture, and
panels/ has the tabs below it.

It uses Stet's look, icons, gestures, data tables, tabs, combobox, dialog, toasts, tooltips and
shortcuts. It leaves out extra/zoomable, which scales one picture both ways, since the track zooms
along one axis and draws different things at each scale. It leaves out extra/panes too, since the
track sets its own height. It tells a double click without gestures' `Taps`, which waits less than
half a second and can't be set. It writes the address without the router, which can hold a change
back for over half a second once a key has been held down.
