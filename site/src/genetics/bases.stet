// The four letters of DNA, and its two strands.

pub table Base | letter: Str {
  a            | "A"
  c            | "C"
  g            | "G"
  t            | "T"
}

// The letter that faces this one on the other strand.
pub table partner(base: Base) -> Base {
  :a => :t
  :c => :g
  :g => :c
  :t => :a
}

claim every base: Base { partner(base) != base and partner(partner(base)) == base }

// The forward strand is read toward higher positions, and the reverse strand toward lower ones.
pub table Strand | arrow: Str | step: Int | way: Str {
  forward        | "→"        | 1         | "left to right"
  reverse        | "←"        | -1        | "right to left"
}

// What this strand has where the forward strand has `base`. It also converts the other way.
pub fn Strand.read(self, base: Base) -> Base {
  claim if self == :forward {
    result == base
  } else {
    (base, result) is (:a, :t) | (:t, :a) | (:c, :g) | (:g, :c)
  }

  if self == :forward { base } else { partner(base) }
}

// The same for a run of letters, which comes out in the order that this strand is read.
pub fn Strand.read_all(self, bases: [Base]) -> List<Base> {
  List.filled_by(
    bases.size,
    i => @read(bases[if self == :forward { i } else { bases.size - 1 - i }]),
  )
}

pub fn spell(bases: [Base]) -> Text { bases.map(base => base.letter).join("") }
