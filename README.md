# Gene Track Browser

This is a web page for genetics students. It shows chromosome 7 of the lantern moth, an invented
animal, which has 2,400,000 letters and 111 genes running in both directions. Swap a letter, or
delete or insert a few, and the page says for each version of the gene whether its protein is
**unchanged**, **altered** or **cut short**.

A version's *message* is its exons joined together. The *splice signals* are the two letters at each
end of a gap, GT and AG, which mark where it's cut out.

## Start it, and make a change

The page is written in Stet and has no server. Stet's pages are experimental, and this one has been
tried only in Chromium. With Node 22.15 or later, run this and open http://127.0.0.1:8080.

    stet run --watch

1. Type `GLOW6.1 c.229del` in the Go to box and press Enter. That deletes the 229th coding letter
   of GLOW6's first version.
2. Read the cards below the track. GLOW6.2 leaves that exon out, so it's "Unchanged". GLOW6.1 is
   "Cut short", and its card says why:

   > Frameshift: deleting 1 letter puts the triplets that follow out of step. Amino acids: 76 kept,
   > 45 new. Reading ends at another stop, at 1,845,279.

3. Change the 1 beside **Delete** to 3, and press that button. GLOW6.1 is now only "Altered".

You can also click an exon to reach its letters, or start from one of eight examples. The squares
under the letters preview every swap. Drag to move, and scroll or pinch to zoom from gene density
down to single letters. **Shrink gaps** squeezes the long gaps, **Measure** lays a tape between two
clicks, and **Guide** explains the track, the verdicts and the keys.

## What's proved, and what's only tested

The proofs cover the calculations, on both strands. What the page hands to them, and all that it
draws or does with a gesture, is only tested.

**A coding position converts to a chromosome position and back.** This is proved both ways round,
for any exons. So is that the message and the chromosome have the same letter there, and that A
pairs with T and C with G.

**A triplet split between two exons is read as one.** It's proved that reading goes on to the very
next letter of an exon, however long the gap. Each amino acid comes from its triplet's three letters
wherever they lie, even after a letter of an exon is swapped.

**The protein is made again from the changed message.** Which insertions join the message is only
tested, but these are proved:

- There's no protein just when the usual start's A is gone or no longer begins ATG. Otherwise each
  amino acid comes from the next three letters, up to the first stop or the end of the message.
- Swapping or deleting a letter of a splice signal, or inserting between its two, leaves that gap in
  the message. No other change does.
- After a deletion or an insertion, the message has the remaining letters of the exons and of any
  gap that stays in, each once and in order. Inserted letters that join it go in at their place.

**The verdict compares it with the usual protein.** A card's explanation, which amino acids are kept
or new, and where a deleted stop lies are only tested, but these are proved:

- "Unchanged" means that the protein is the usual one.
- "Cut short" means that there's no protein, or that reading meets a stop earlier in the message
  than the usual stop, however long the protein is. The exception is a protein that still begins
  with the whole usual one. Every other difference is "altered".
- After a swap, a protein is cut short if it's shorter, or if it stops early and has lost any amino
  acid.
- A swap is harmless outside the version's exons and splice signals, before its start and after its
  stop.
- A swap in a triplet alters no other amino acid. A lost start leaves no protein, a new stop ends it
  there, a lost stop makes it longer, and any other such swap keeps its length.
- A preview square has the worst verdict that its swap gets in any version.

**Deletions or insertions that spell the same chromosome give the same proteins and verdicts.** This
is proved, as is that their [stand-in](#repeats) spells it too. No gap stays in any version if some
spelling leaves all the gene's splice signals whole. Which spelling is picked, what breaks a start
or a stop, and that a card says "Splice site lost" just when a gap stays in are only tested.

**A card's name stands for the very change that's drawn.** This is proved, as is that asking for
that change draws it again. A name that fits a version asks for a change with that same name, and a
deletion asks for just the coding letters that it numbers. Which changes get a name, which names
fit, their spelling and the search are only tested.

**A lane fades what reading never reaches.** It's proved that a coding letter still in the message
is faded from afar just if no triplet shows it as read up close. That those triplets end where
reading does, and which deleted letters are faded, are only tested.

**Shrinking the gaps never changes a measured distance.** A tape holds true positions, though a
click may *catch* on a nearby exon's end. These are proved for windows 100 to 50,000 pixels wide,
apart from a 100,000th of a full letter at each edge of a letter, where rounding may go either way:

- At any stage of shrinking, each letter keeps some room, and a click there finds that letter.
- In the same view, clicking the same letters gives the tape the same ends at any stage of
  shrinking, even where it catches.
- The tape catches only on the nearest end in reach, which is never over 32 pixels from the clicked
  letter as they'd be drawn with the gaps fully shrunk.
- It never catches while letters can be read, with the gaps fully open or fully shrunk.

How far the catch reaches within those 32 pixels, and that it goes by what's really drawn, are only
tested. So are which gaps shrink, the ruler's marks, what the switch leaves alone, and that no
change moves a position or a distance.

Most proofs about verdicts and repeats assume that a version lies within its gene, and runs from an
ATG to its first stop. It's tested that all 243 versions do, and that the genetic code is NCBI's
table 1. Finding a letter's gene, turning a chosen letter into a change, and the address are only
tested too. A proof says nothing about a calculation that crashes. Converting a position and making
a changed protein are proved never to crash, short of running out of stack. Elsewhere, a position or
an index may be checked only as the page runs.

The tests also compare answers with plain models that work on text. In all 111 genes, they try every
swap in a start, a stop or the three letters on each side of an exon's edge. They check deletions
and insertions, from the stand-in to the cards' words, all over some small genes, around each start,
stop and exon's edge of two of the moth's genes, and at random around those of the rest.

## The detailed rules

### Making a change

- There's one change at a time. Choosing another letter undoes it, but choosing the same one or its
  partner doesn't.
- A deletion takes 1 to 30 letters, beginning with the chosen one. An insertion puts 1 to 30 letters
  (A, C, G or T, in either case) just after it. Both run the way the chosen strand is read. Anything
  else, even a space, is refused with a reason, as is a deletion past the chromosome's end. The
  earlier change then stays.
- Letters inserted between an exon and its gap join the exon. Those just beyond the first or last
  letter of a gene or a version are outside it.
- A deletion or an insertion *breaks* a splice signal, a start or a usual stop if it deletes any of
  its letters, or inserts letters that would be read among them.
- A gap that stays in is read as it's changed, even inside a split start or stop. So AT and the G of
  the gap's GT still start a protein, at the usual A.
- A change never makes a new start or splice signal, so a new ATG before the usual one leaves the
  protein unchanged. Real cells are less tidy.
- No change moves a position or a distance. Inserted letters have no positions, so the ruler, the
  tape, the search, coding positions and gaps' lengths all go by the usual chromosome.

### Repeats

Where letters repeat, several deletions or insertions spell the same chromosome, and one stands in
for them all. If none touches a gene, it's the one that was asked for. Otherwise:

1. The stand-in is the last, as the gene is read, that breaks nothing in any version.
2. If there's none, it's the last that breaks no splice signal in any version.
3. If there's none of those, it's the last of all.

The page draws, explains and names the stand-in. If that isn't what was asked for, it says so, going
by the chosen strand. So a change made by name may get another name or none, and may delete no
coding letter at all. A gene gets its cards if any spelling touches it, or if the chosen letter is
in it.

### Cards

- A deleted stop counts as lying where it was. A changed protein that ends at the usual stop is
  altered even if it's shorter, and so is one whose message has no stop.
- An amino acid is kept if its triplet begins where one of the usual protein's does, and means the
  same. Any other is new, even if the proteins are spelled alike there, as is any that begins on an
  inserted letter.
- The reason for a deletion or an insertion begins with the first of these that fits: "Splice site
  lost", "Start lost", why it's harmless, "Stop lost", "Frameshift" and "In frame".
- When a deletion, an insertion, a broken splice signal or a lost stop changes a protein, its card
  counts the kept and the new amino acids. It says whether reading ends at the usual stop, at
  another or with none. Another stop is given by its first letter as it's read, is "in the gap" if
  that letter is, and has no position if that letter is inserted. If no protein is begun, the card
  says just that.
- The dashed end of a cut-short protein's bar stands for the usual amino acids that aren't kept.

### Names and searching

- A card's name uses its version's coding positions, and capital letters as the gene reads them. The
  only forms are `c.229C>T`, `c.229del`, `c.229_231del` and `c.228_229insGCA`, and a change that
  fits none has no name. There's no `delins`, `inv` or `dup`, so repeated letters are named with
  `ins`. Only coding letters have numbers.
- A deletion has a name only if all its letters are coding letters of one exon. So `c.320_321del`
  finds nothing if a gap lies between those two.
- An insertion has a name only if it comes just after a coding letter other than the stop's last.
  After an exon's last letter, the second number is the next exon's first. So letters inserted just
  before an exon have no name, since it would stand for two different changes.
- Go to finds a gene (`MOON5`, or a whole version such as `GLOW6.2`), a position, a range, a coding
  position (`GLOW6.2 c.50`) or a change's name, in either case. The last two follow a version or a
  gene after a space or a colon, or stand alone for the gene nearest the middle of the view.
- The list offers each version that a name fits. Picking one goes to the name's first letter,
  chooses it on the gene's strand, and makes the change. A coding position only chooses its letter.
- A name finds nothing if its usual letter is wrong or is swapped for itself, if its second number
  isn't above the first (by exactly one, for an insertion), if a number is 0 or past the stop, or if
  it has over 30 letters. The earlier change then stays.
- In Genetic code, a whole triplet of A, C, G and T lists just what it means, in either case and
  with any spaces around it. Any other search looks in every column.

### The track and Proteins

- Each lane of the changed gene gives its verdict, if there's room, and its triplets as they're now
  read, to where reading ends. New amino acids are blue, with a yellow outline if their triplet is
  split. From afar, or in a shrunk gap, they're a blue bar.
- The usual triplets that reading never reaches are faded, which is all of them if the start is
  lost. From afar, the tall part of the exons is faded from where reading ends to the usual stop.
- Deleted letters are struck out on both strands. Inserted letters hang below the strands, with
  their triplets raised above each lane, so the track is taller. A click on those letters or
  triplets chooses nothing.
- Proteins strikes out every usual amino acid that isn't kept. While there's a change, clicking an
  amino acid goes to it and chooses no letter.
- While the view is moving, a key or a zoom button skips to the end of the move and acts there. A
  click on the track is ignored during a flight.
- After a click on the track, a second one at the same spot within half a second does nothing, even
  if a button has moved under it. The same spot is within 5 pixels in the window, or 16 for a
  finger, and the time runs from the last release to the next press. Measure takes both clicks.

### The tape and the gaps

- A gap is long if it has over 100 letters, and the stretches between genes count. Its first and
  last 8 letters never shrink. Going to a letter in the shrunk part turns the switch off.
- The ruler keeps true positions, and the switch leaves a laid tape and the view alone. If keeping
  the view would zoom in past the limit, more letters come into view.
- Neighboring letters are 1 apart, so those on either side of a gap of 100 are 101 apart.
- The tape catches on an exon's end from as many letters away as fill 6 pixels with the gaps open,
  but only if the two letters' middles would be at most 32 pixels apart with the gaps fully shrunk.
  Both limits hold whichever way the switch is. The nearest such end in letters wins, or the left
  one in a tie. Nothing catches in a view whose letters can be read with the gaps shrunk.

### The address

- The address holds the view and the change that was asked for, so a link or a reload keeps them. It
  doesn't hold the tape.
- A change is written as `to=t`, `del=4` or `ins=gat`. An address with several of the three makes no
  change, even if only one is valid. One with a letter and no valid view opens on that letter, as a
  search for it does.
- The address has the chosen letter and the change within a tenth of a second, even while the view
  is moving. During a flight it has the view at the flight's end. A drag or a pinch gets there once
  the view is at rest.

### Limits

- Genes don't overlap, and have up to three versions.
- The tape has no cursor for the keyboard. Enter puts an end in the middle of the view, so the keys
  can't reach the half screen of letters at each end of the chromosome.
- A pasted no-break space makes Go to find nothing.
- Proteins goes by the middle of the view, so it can show another gene than the changed one.
- A searched range inside a shrunk gap stays hatched out until the switch is turned off.
- A lane with no room gives no verdict.

## The code

Run `stet test` for the tests, some of which use Chromium, and `stet prove` for the proofs.
`stet release` writes the site to site/dist. The code and its tests are in site/src.

- genetics/ and layout/ have the rules, with no vars or views. In genetics/, report.stet works out
  how a changed message is read, wording.stet writes the cards' sentences, and repeats.stet picks
  the stand-in. Its proofs/ has the lemmas about a change, and its models/ has the plain models.
- state/ has what the page remembers, track/ draws the main picture, and panels/ has the tabs below
  it.

The page uses Stet's look, icons, gestures, data tables, tabs, combobox, dialog, toasts, tooltips
and shortcuts. It leaves out these parts:

- extra/zoomable scales one picture both ways, but the track zooms along one axis and draws
  different things at each scale.
- extra/panes isn't needed, since the track sets its own height.
- Gestures' `Taps` waits less than half a second for a double click, and can't be set.
- The router can hold an address back for over half a second once a key has been held down.
