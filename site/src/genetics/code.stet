// The standard genetic code, which turns triplets of letters into a protein.
import ./bases { Base }

pub table Chemistry | label: Str {
  oily              | "Water-repelling"
  polar             | "Polar"
  positive          | "Positive"
  negative          | "Negative"
  stop              | "Ends the protein"
}

// What a triplet stands for: one of the twenty amino acids, or the signal to stop.
pub table Amino | short: Str | letter: Str | title: Str      | chemistry: Chemistry {
  ala           | "Ala"      | "A"         | "Alanine"       | :oily
  arg           | "Arg"      | "R"         | "Arginine"      | :positive
  asn           | "Asn"      | "N"         | "Asparagine"    | :polar
  asp           | "Asp"      | "D"         | "Aspartic acid" | :negative
  cys           | "Cys"      | "C"         | "Cysteine"      | :polar
  gln           | "Gln"      | "Q"         | "Glutamine"     | :polar
  glu           | "Glu"      | "E"         | "Glutamic acid" | :negative
  gly           | "Gly"      | "G"         | "Glycine"       | :oily
  his           | "His"      | "H"         | "Histidine"     | :positive
  ile           | "Ile"      | "I"         | "Isoleucine"    | :oily
  leu           | "Leu"      | "L"         | "Leucine"       | :oily
  lys           | "Lys"      | "K"         | "Lysine"        | :positive
  met           | "Met"      | "M"         | "Methionine"    | :oily
  phe           | "Phe"      | "F"         | "Phenylalanine" | :oily
  pro           | "Pro"      | "P"         | "Proline"       | :oily
  ser           | "Ser"      | "S"         | "Serine"        | :polar
  thr           | "Thr"      | "T"         | "Threonine"     | :polar
  trp           | "Trp"      | "W"         | "Tryptophan"    | :oily
  tyr           | "Tyr"      | "Y"         | "Tyrosine"      | :polar
  val           | "Val"      | "V"         | "Valine"        | :oily
  stop          | "Stop"     | "*"         | "Stop"          | :stop
}

pub table decode(first: Base, second: Base, third: Base) -> Amino {
  :t | :t | :t or :c => :phe
  :t | :t | :a or :g => :leu
  :t | :c | _        => :ser
  :t | :a | :t or :c => :tyr
  :t | :a | :a or :g => :stop
  :t | :g | :t or :c => :cys
  :t | :g | :a       => :stop
  :t | :g | :g       => :trp
  :c | :t | _        => :leu
  :c | :c | _        => :pro
  :c | :a | :t or :c => :his
  :c | :a | :a or :g => :gln
  :c | :g | _        => :arg
  :a | :t | :g       => :met
  :a | :t | _        => :ile
  :a | :c | _        => :thr
  :a | :a | :t or :c => :asn
  :a | :a | :a or :g => :lys
  :a | :g | :t or :c => :ser
  :a | :g | :a or :g => :arg
  :g | :t | _        => :val
  :g | :c | _        => :ala
  :g | :a | :t or :c => :asp
  :g | :a | :a or :g => :glu
  :g | :g | _        => :gly
}

// What the triplet at `index` stands for, counting triplets from 0.
pub fn amino_at(letters: [Base], index: Int) -> Amino {
  require 0 <= index < letters.size / 3

  decode(letters[3 * index], letters[3 * index + 1], letters[3 * index + 2])
}

// Reads three letters at a time, until the first stop or until the letters run out.
pub fn translate(letters: [Base]) -> List<Amino> {
  claim result.size <= letters.size / 3
  claim every i in 0..result.size { result[i] == amino_at(letters, i) and result[i] != :stop }
  claim result.size == letters.size / 3 or amino_at(letters, result.size) == :stop

  var protein = List<Amino>()
  for index in 0..letters.size / 3 {
    amino = amino_at(letters, index)
    if amino == :stop { break }
    protein.push(amino)
  }

  protein
}
