// Positions on the chromosome, which count from 1.

pub const chromosome_length = 2_400_000
pub const whole_chromosome = Span { start: 1, end: chromosome_length + 1 }

pub type Position = Int where 1 <= it <= chromosome_length

// The edge of a letter. It has the position of the letter to its right.
pub type Edge = Int where 1 <= it <= chromosome_length + 1

// A run of letters, where `end` is just past the last of them.
pub data Span { start: Edge, end: Edge } where start < end

pub fn Span.at(position: Position) -> Span { Span { start: position, end: position + 1 } }

// The two letters, in either order, and those between them.
pub fn Span.between(a: Position, b: Position) -> Span {
  Span { start: min(a, b), end: max(a, b) + 1 }
}

// Reads a position as a person would write it, with or without commas.
pub fn read_position(text: Str) -> Position? {
  Position.of(try text.trim().replace(",", "").parse_digits(10))
}

// Reads "first-last", which is also the form of a label.
pub fn Span.read(text: Str) -> Span? {
  plain = text.replace("–", "-")
  (before, after) = plain.cut('-')
  Span.between(try read_position(before), try read_position(try after))
}

pub fn Span.label(self) -> Text { "{@start.with_commas()} – {@last().with_commas()}" }

pub fn Span.size(self) -> Int { @end - @start }

pub fn Span.last(self) -> Int { @end - 1 }

pub fn Span.has(self, position: Int) -> Bool { @start <= position < @end }

pub fn Span.overlaps(self, other: Span) -> Bool { @start < other.end and other.start < @end }

pub fn Span.within(self, other: Span) -> Span? {
  if @overlaps(other) {
    Span { start: max(@start, other.start), end: min(@end, other.end) }
  } else {
    none
  }
}

// Whether the spans go from left to right, with a gap after each.
pub fn are_in_order(spans: [Span]) -> Bool {
  claim result == every j in 0..spans.size {
    every i in 0..j { spans[i].end < spans[j].start }
  }

  for j in 1..spans.size {
    if spans[j - 1].end >= spans[j].start { return false }
  }

  true
}
