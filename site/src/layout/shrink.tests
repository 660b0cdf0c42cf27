import ../genetics/span { Position }
import ./helpers { moth_exons, moth_folds }

test "a long gap shrinks between its margins, and a short one is left alone" {
  exons = [
    Span { start: 1, end: 11 },
    Span { start: 111, end: 121 },
    Span { start: 2137, end: 2_400_001 },
  ]
  folds = find_folds(exons)
  expect folds == [Span { start: 129, end: 2129 }]
  expect shrink(folds, 0.0).place_of(2137) == 2136 * full_width
  expect shrink(folds, 1.0).place_of(2137) == (128 + 26 + 8) * full_width
}

test "no exon or splice signal ever shrinks" {
  axis = shrink(moth_folds, each(0.3, 1.0))
  for exon in moth_exons {
    expect axis.place_of(exon.end + 2) - axis.place_of(exon.start - 2)
      == (exon.size() + 4) * full_width
  }
}

test "a letter is found where it's drawn, at any stage of shrinking" (
  position: Position,
  stage: u8,
) {
  axis = shrink(moth_folds, F64(stage) / 255.0)
  expect axis.position_at(axis.place_of(position)) == position
  expect axis.position_at(axis.place_of(position + 1) - 1) == position
}
