import test_tabs { css, open_tab }
import ../helpers { click, lane, text_of }

with test_tabs

test "each example does what its title says" {
  tab = open_tab("/")
  tab.set_frame_rate(5)
  for (title, verdicts, reason) in [
    (
      "A silent change",
      "Unchanged | Unchanged | Unchanged",
      "Silent: the triplet still means alanine.",
    ),
    (
      "One amino acid swapped",
      "Altered | Altered | Altered",
      "Missense: glycine 4 becomes aspartic acid.",
    ),
    (
      "An early stop",
      "Cut short | Cut short | Cut short",
      "Nonsense: reading stops early, at triplet 7.",
    ),
    ("Out of step", "Altered | Altered | Cut short", "Missense: tryptophan 207 becomes cysteine."),
    (
      "A gap that stays in",
      "Cut short | Cut short | Cut short",
      "Splice site lost: the gap's 675 letters stay in the message. "
        + "Amino acids: 51 kept, 34 new. Reading ends at a stop in the gap, at 1,843,028.",
    ),
    (
      "One letter, three outcomes",
      "Cut short | Unchanged | Altered",
      "Nonsense: reading stops early, at triplet 107.",
    ),
    (
      "A frameshift",
      "Cut short | Unchanged | Cut short",
      "Frameshift: deleting 1 letter puts the triplets that follow out of step. "
        + "Amino acids: 76 kept, 45 new. Reading ends at another stop, at 1,845,279.",
    ),
    (
      "A deletion in frame",
      "Altered | Unchanged | Altered",
      "In frame: deleting 3 letters keeps the triplets that follow in step. "
        + "Amino acids: 290 kept, 0 new. Reading ends at the usual stop.",
    ),
  ] {
    click(tab, title)
    expect text_of(tab, ".verdict") == verdicts and tab.texts(css(".reason"))[0] == reason
    click(tab, "Put the letter back and close")
  }
}

test "the split triplet's example shows both of its parts" {
  tab = open_tab("/")
  click(tab, "One letter, three outcomes")
  expect tab.count(css("{lane(1)} .parted")) == 2
}
