# Gene Track Browser

A web page for genetics students. It shows chromosome 7 of the lantern moth, an invented animal:
2,400,000 letters, with 111 genes running in both directions. Swap a letter, or delete or insert a
few, and it says for each version of the gene whether the protein is **unchanged**, **altered** or
**cut short**.

It's written in Stet and has no server. Stet's pages are experimental, and this one has been tried
only in Chromium.

    stet run --watch    # serves the page; needs Node 22.15 or later
    stet test           # runs the tests, some of them in Chromium
    stet prove          # proves the claims
    stet release        # writes the site to site/dist

## Using it

- Drag to move, and scroll or pinch to zoom from gene density down to single letters.
- Click an exon to reach its letters, then choose a new letter, or delete or insert some. Or start
  from one of eight examples. The squares under the letters preview every possible swap.
- **Shrink gaps** squeezes the long gaps, while the ruler keeps true positions.
- **Measure** lays a tape between two clicks. From afar, it catches on the ends of exons.
- Search for a gene (`MOON5`, or a version's whole name such as `GLOW6.2`), a position, a range, a
  coding position (`GLOW6.2 c.50`), or a change's name (`GLOW6.1 c.229C>T`), which makes the change.
- The address holds the view and the change, so a link shares them. One with a letter and no
  valid view opens on that letter, as a search for it does.
- **Guide** explains the track and the verdicts, and lists the keys.

## The rules that it keeps

**A coding position converts to a chromosome position and back.** This is proved both ways round, on
both strands and for any exons. So is that it's the same letter in the joined message as on the
chromosome, and that the two strands pair A with T and C with G.

**A triplet split between two exons is read as one.** It's proved that reading goes on to the very
next letter of an exon, however long the gap, and that each amino acid comes from its triplet's
three letters wherever they lie. That also holds after a letter of an exon is swapped.

**Each amino acid comes from the next three letters of the changed message.** This is proved for
every kind of change, on both strands. So is what that message holds after a deletion or an
insertion: each letter of the exons and of the gaps with a broken signal that isn't deleted, once
and in order, with any inserted letters that join it at their place. Which insertions join it is
only tested.

**Two deletions or insertions that spell the same chromosome give the same proteins and verdicts.**
This is proved for any version that starts with ATG and lies within a gene, and it's tested that the
moth's all do. It's also proved that the one which is used spells the same chromosome as the one
that was asked for. That it's the last which breaks nothing is only tested, as is what breaks a
start or a stop.

**A change made by its name is the one that's made by hand.** It's proved, on both strands, that a
card's name fits its version and stands for the very change that's drawn, and that asking for that
change draws it again, even in a repeat. It's also proved that every name which fits makes a change
with that same name, and that a deletion by name takes just the coding letters that it numbers.
Which changes get a name and which names fit, writing and reading a name's text, what picking one
does to the page, and that a reload keeps it are only tested.

**From afar, a coding letter that's still in the message is faded just if it isn't read.** That's
proved of the stretch that a lane is given to fade, for every kind of change. Drawing it is only
tested, as is which deleted letters it covers.

**No change moves a position or a measured distance.** The ruler, the tape and the search are never
given the change. That's tested, and not proved.

**Shrinking the gaps never changes a measured distance.** A tape holds true positions. It's proved
that:

- At any stage of shrinking, each letter keeps some room, and a click there finds that letter.
- In the same view, clicking the same letters gives the tape the same ends at any stage of
  shrinking, even where it catches on an exon.
- The tape leaves the clicked letter only for the nearest end of an exon that's in reach, and never
  while letters can be read with the gaps fully open or fully shrunk.
- It never catches on an end that would be drawn over 32 pixels from the clicked letter with the
  gaps fully shrunk.

The proofs about clicks are for windows 100 to 50,000 pixels wide. They leave out a sliver at each
edge of a letter, a 100,000th of a full letter wide, where rounding may go either way. These are
only tested: how far the catch reaches within those 32 pixels, that the tape judges pixels and what
can be read just as the track draws them, which gaps shrink, the ruler's marks, and that the switch
leaves a laid tape alone. So is that it leaves the view alone, unless that would zoom in past the
limit. Then more letters come into view.

**The verdict.** The protein is made again from the changed letters, and compared with the usual
one. It's proved that:

- "Unchanged" means that the two are the same.
- The new protein is empty just when the usual start's A is gone or no longer begins ATG. Otherwise
  it has every triplet from there to the first stop, or to the end of the message.
- The splice signals are just the two letters at each end of a gap. Swapping or deleting either, or
  inserting between them, leaves that gap in the message, and no other change leaves any.
- "Cut short" means that there's no protein, or that reading meets a stop that begins earlier in the
  message than the usual stop, however long the protein is. The exception is a protein that still
  begins with the whole usual one. Every other difference is "altered".
- So after a swap, a protein is cut short if it's shorter, or if it stops early and has lost any
  amino acid.
- A swap is harmless if it's outside the version's exons and splice signals, or anywhere before
  its start or after its stop.
- A swap in a triplet alters no other amino acid. A lost start leaves no protein, a new stop ends
  it there, a lost stop makes it longer, and any other swap keeps its length.
- The verdict for a preview square is the worst that the full answer gives for any version.

The last five are proved for a version that runs from an ATG to its first stop. That all 243 of
the moth's versions do is tested. These are only tested too: the genetic code (against NCBI's table
1), finding a letter's gene, turning a chosen letter into a change, the explanations, and which
amino acids are shown as kept or new. A plain model that works on text checks the proteins of all
111 genes, for every swap in a start, a stop or the three letters on each side of an exon's edge.
Another checks deletions and insertions, from the one that's used to the words on its cards. It
tries them all over some small genes, around each start, stop and exon's edge of two of the moth's,
and at random around those of the rest.

The proofs are about calls that return, and it's proved that the two conversions and the making of a
changed protein don't panic, short of running out of stack. Elsewhere, that a position or an index
is in range may be checked at run time. The invented genes, and all that the page draws or does with
a gesture, are tested and not proved.

## Deletions and insertions

- A deletion takes 1 to 30 letters, beginning with the chosen one. An insertion puts 1 to 30 letters
  (A, C, G or T, in either case) just after it. Both run the way the chosen strand is read. Anything
  else, even a space, is refused with a reason, as is a deletion past the chromosome's end. The
  change made before then stays.
- The address holds `del=4` or `ins=gat` in place of `to`. It makes no change if it has several of
  the three, even if only one of them is valid.
- Letters inserted between an exon and its gap join the exon. Those just beyond the first or last
  letter of a gene or a version are outside it.
- A change *breaks* a splice signal, a start or a usual stop if it deletes any of its letters, or
  inserts letters that would be read among them. A broken signal leaves its gap in, as changed.
  There's a protein only if the usual start's A remains and still begins ATG.
- Of all the deletions or insertions that spell the same chromosome, the page uses the last, as the
  gene is read, that breaks nothing in any version. If they all break something it uses the last,
  and if none touches a gene nothing moves. It draws and explains that one, and says so if it isn't
  the one asked for, going by the chosen strand. The address keeps what was asked.
- A gene gets its cards if any of those touches it, or if the chosen letter is in it.
- Verdicts go as for a swap, so a shorter protein that ends at the usual stop is altered. A deleted
  stop counts as lying where it was. A triplet that begins on an inserted letter is new.
- The reason begins with the first of these that fits: "Splice site lost", "Start lost", why the
  change is harmless, "Stop lost", "Frameshift" and "In frame". A changed protein's card then gives
  what's kept, what's new and the ending. A stop that begins on an inserted letter has no position.
- Deleted letters are struck out on both strands. Inserted letters have no positions, so the ruler,
  the tape, the search, coding positions and the lengths of gaps all go by the usual chromosome.
- Inserted letters hang below the strands, with their triplets raised above each lane, so the track
  is taller while there are any. A click on the letters chooses nothing.

## Names of changes

- A card names the change that's drawn, which in a repeat may not be the one asked for. It uses its
  version's coding positions, and capital letters as the gene reads them.
- There are only four forms: `c.229C>T`, `c.229del`, `c.229_231del` and `c.228_229insGCA`. There's
  no `dup`, `delins` or `inv`, and no number for a letter in a gap, before the start or after the
  stop. So letters that repeat their neighbors are named with `ins`, and a change that fits no form
  has no name.
- A deletion has a name only if all its letters are coding letters of one exon. So `c.320_321del`
  finds nothing if a gap lies between those two.
- An insertion has a name only if it comes just after a coding letter, other than the stop's last.
  After an exon's last letter, the second number is the next exon's first. Letters inserted just
  before an exon have no name, since the same one would stand for two different changes.
- A name can be searched for after a version, after a gene, or alone for the gene nearest the middle
  of the view, in either case. Before a name or a coding position, a colon may replace the space.
- The list offers each version that the name fits. Picking one goes to the name's first letter,
  chooses it on the gene's strand, and makes the change in place of any earlier one. A plain coding
  position only chooses its letter.
- A name finds nothing if its usual letter is wrong or is swapped for itself, if its second number
  isn't above the first (by exactly one, for an insertion), if a number is 0 or past the stop, or if
  it has over 30 letters. The change made before then stays.

## Other rules and limits

- There's one change at a time. Choosing another letter undoes it, but choosing the same one or its
  partner doesn't.
- After any change, each lane of its gene gives the verdict, and has the triplets as they're now
  read, through to where reading ends. New amino acids are blue, with a yellow outline if their
  triplet is split. From afar, or in a shrunk gap, they're a blue bar. The usual triplets that
  reading never reaches are faded, and so are all of them if the start is lost. From afar, the tall
  part of the exons is faded in the same way, from where reading ends to the usual stop.
- Proteins strikes out every usual amino acid that isn't kept. While there's a change, clicking an
  amino acid goes to it and chooses no letter, so the change stays.
- If the GT or AG at the end of a gap is broken, the gap stays in the message. If a letter of the
  starting ATG is swapped, there's no protein.
- A change never makes a new start or a new splice signal, so a new ATG before the usual one leaves
  the protein unchanged. Real cells are less tidy.
- A message with no stop is read to its end, and its protein is altered.
- If a gap stays in the middle of a split start or stop, its letters are read like any others. So
  AT and the G of the gap's GT still start a protein, at the usual A.
- An amino acid is shown as kept if its triplet begins where one of the usual protein's does, and
  means the same. Any other is new, even if the two proteins happen to be spelled alike there.
- When a deletion, an insertion, a broken splice signal or a lost stop changes a protein, its card
  counts the kept and the new amino acids. It says whether reading ends at the usual stop, at
  another or with none. Another stop is given by its first letter as it's read, and is "in the gap"
  if that letter is. If no protein is begun, the card says just that.
- The dashed end of a cut-short protein's bar stands for the usual amino acids that aren't kept.
- While the view is moving, a key or a zoom button skips to the end of the move and acts there. A
  click on the track is ignored during a flight.
- Neighboring letters are 1 apart, so the letters on either side of a gap of 100 are 101 apart.
- The tape catches on an exon's end from as many letters away as fill 6 pixels with the gaps open,
  but only if the two letters' middles would be at most 32 pixels apart with the gaps fully shrunk.
  Both limits hold whichever way the switch is. The nearest such end in letters wins, or the left
  one in a tie. Nothing catches in a view whose letters can be read with the gaps shrunk, since a
  letter that can be read is taken as it's clicked.
- The address doesn't hold the tape, so a reload loses it.
- The tape has no cursor for the keyboard. Enter puts an end in the middle of the view, so the keys
  can't reach the half screen of letters at each end of the chromosome.
- A gap is long if it has over 100 letters, and the stretches between genes count. Its first and
  last 8 letters never shrink. Going to a letter in the shrunk part turns the switch off.
- Genes don't overlap, and have up to three versions.

## The code

In site/src, genetics/ and layout/ have the rules, with no vars or views, and genetics/proofs/ has
the lemmas about a change. state/ has what the page remembers, track/ draws the main picture, and
panels/ has the tabs below it.

It uses Stet's look, icons, gestures, data tables, tabs, combobox, dialog, toasts, tooltips and
shortcuts. It leaves out extra/zoomable, which scales one picture both ways, since the track zooms
along one axis and draws different things at each scale. It leaves out extra/panes too, since the
track sets its own height.
