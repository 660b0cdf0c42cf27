import ./helpers { moth_exons, moth_folds, showing }

const magnet = Magnet(moth_exons)

// Clicks the middle of each letter, in the view from `first` to `last` across 1,000 pixels.
fn click_on(letters: [Int], first: Int, last: Int, shrunk_by: F64) -> List<Int> {
  axis = Frozen.of(shrink(moth_folds, shrunk_by))
  stretch = Stretch { from: F64(first), to: F64(last + 1) }
  frame = Frame(axis, stretch, 1000.0)
  letters.map(letter => Int(magnet.letter_near(axis, stretch, 1000.0, frame.center_of(letter))))
}

// GLOW6's first gap is between 1,842,924 and 1,843,600.
const by_the_gap = [1_842_917, 1_842_918, 1_842_925, 1_842_930, 1_842_931, 1_843_599, 1_843_601]

test "at a pixel to a letter, an exon's end catches from six letters away on either side" {
  expect click_on(by_the_gap, 1_842_701, 1_843_700, each(0.0, 0.5, 1.0))
    == [1_842_917, 1_842_924, 1_842_924, 1_842_924, 1_842_931, 1_843_600, 1_843_600]
}

test "an end catches from exactly 32 pixels but no further, and the left one wins a tie" {
  // The first gap shrinks to the room of 42 letters, which leaves 250 at 4 pixels each. With the
  // gaps open, 13 letters fill 6 pixels.
  exons = [Span.between(1, 100), Span.between(2117, 2200), Span.between(2210, 2224)]
  (axis, stretch) = (Frozen.of(Axis()), Stretch.of(Span.between(1, 2224)))
  (letter, end) = each((2125, 2117), (2126, 2126), (2192, 2200), (2191, 2191), (2205, 2200))
  x = Frame(axis, stretch, 1000.0).center_of(letter)
  expect Magnet(exons).letter_near(axis, stretch, 1000.0, x) == end
}

test "nothing catches in a view whose letters can be read once the gaps are shrunk" {
  expect click_on(by_the_gap, 1_842_901, 1_843_620, each(0.0, 0.5, 1.0)) == by_the_gap
}

test "nothing catches close up, or from so far that no exons are drawn" {
  (first, last) = each((1_842_801, 1_843_000), (1_700_001, 2_000_000))
  expect click_on([1_842_923, 1_842_925], first, last, each(0.0, 1.0)) == [1_842_923, 1_842_925]
}

test "around any exon and at any zoom, clicking the same letters gives the same ends" (
  pick: u16,
  left: u8,
  right: u8,
  stage: u8,
) {
  exon = moth_exons[Int(pick) % moth_exons.size]
  for scale in [1, 4, 16, 100, 1000] {
    (first, last) = (
      max(exon.start - Int(left) * scale, 1),
      min(exon.end + Int(right) * scale, chromosome_length),
    )
    letters = [-40, -9, -3, -1, 0, 1, 3, 9, 40]
      .flat_map(away => [exon.start + away, exon.last() + away])
      .filter(letter => first <= letter <= last)
    for shrunk_by in [F64(stage) / 255.0, 1.0] {
      expect click_on(letters, first, last, shrunk_by) == click_on(letters, first, last, 0.0)
    }
  }
}

// Where README.md says that a click on a letter puts the tape, going by what the track draws.
fn model_catch(letter: Int, open: Frame, shrunk: Frame) -> Int {
  if open.detail() != :genes or shrunk.detail() == :letters { return letter }
  ends = moth_exons
    .flat_map(exon => [Int(exon.start), exon.last()])
    .filter(end => F64((end - letter).abs()) <= (6.0 / open.letter_pixels()).round())
    // The last digit lets in a distance of exactly 32 that's been rounded up.
    .filter(end => (shrunk.center_of(end) - shrunk.center_of(letter)).abs() <= 32.000_000_001)
  ends.min_by(end => ((end - letter).abs(), end)) else letter
}

test "around any exon and at any zoom, the nearest end that meets every limit catches" (
  pick: u16,
  left: u8,
  right: u8,
  stage: u8,
) {
  exon = moth_exons[Int(pick) % moth_exons.size]
  for scale in [4, 16, 100, 1000] {
    first = max(exon.start - Int(left) * scale, 1)
    last = min(exon.end + Int(right) * scale, chromosome_length)
    (open, shrunk) = (showing(first, last), showing(first, last, shrunk_by: 1.0))
    letters = [1, 2, 3, 5, 8, 13, 21, 34, 55, 200, 900]
      .flat_map(away => [exon.start - away, exon.start + away, exon.last() + away])
      .filter(letter => first <= letter <= last)
    expect click_on(letters, first, last, F64(stage) / 255.0)
      == letters.map(letter => model_catch(letter, open, shrunk))
  }
}
