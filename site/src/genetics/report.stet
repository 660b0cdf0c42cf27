// How a version's message is read after a change, and how much of the usual protein that leaves.
import ./change { Change, Verdict, compare }
import ./code { Amino }
import ./dna { Dna }
import ./exons { keeps_order }
import ./message { Message, Spot }
import ./span { Position, Span }
import ./version { Version, triplet_of }

part proofs/report

// Where a triplet that's read begins. It has a number if one of the usual protein's triplets begins
// there too, and means the same.
pub data Source { spot: Spot, usual_number: Int? = none }

pub fn Source.is_new(self) -> Bool { @usual_number is none }

// There's a source for each amino acid of `after`, and then one for its stop if it has one.
pub data Report {
  before: List<Amino>,
  after: List<Amino>,
  verdict: Verdict,
  sources: List<Source>,
  message: Message,
  lead: Size,  // The number of letters in the message before the start.
}

pub fn Report.new(dna: Dna, version: Version, change: Change?) -> Report {
  claim result.before == version.protein(dna)
  claim result.after
    == if change is some(made) { made.protein(dna, version) } else { result.before }
  claim result.verdict == if change is some(made) { made.verdict(dna, version) } else { :unchanged }
  claim never panics except ["deep recursion"]

  before = version.protein(dna)
  after = change?.protein(dna, version) else before
  message = change?.message(dna, version) else Message.of(version.exons)
  lead = message.place_of(version.to_chromosome(1))
  sources = find_sources(version, message, lead, before, after)
  Report {
    verdict: compare(version, message, before, after),
    before,
    after,
    sources,
    message,
    lead,
  }
}

// This goes by where each triplet is read, since the two proteins may be spelled alike by chance.
fn find_sources(
  version: Version,
  message: Message,
  lead: Int,
  before: [Amino],
  after: [Amino],
) -> List<Source> {
  if after.is_empty() { return [] }
  count = min(after.size + 1, (message.size() - lead) / 3)
  List.filled_by(count, i => {
    spot = message.spot(lead + 3 * i)
    :usual(position) = spot else return Source { spot }
    coding = version.to_coding(position) else return Source { spot }
    number = triplet_of(coding)
    if coding % 3 != 1 or before.get(number - 1) != after.get(i) { return Source { spot } }
    Source { spot, usual_number: number }
  })
}

// The offset in the message just past the last letter that's read.
fn Report.reading_end(self) -> Int {
  // The claims about fading rest on this.
  claim result - @lead == 3 * @sources.size

  @lead + 3 * @sources.size
}

pub fn Report.new_count(self) -> Int { @sources[..@after.size].count(source => source.is_new()) }

pub fn Report.kept_count(self) -> Int { @after.size - @new_count() }

// The number of usual amino acids that aren't kept.
pub fn Report.lost_count(self) -> Int { @before.size - @kept_count() }

// The indexes in the changed protein at which its new amino acids begin and end.
pub fn Report.new_part(self) -> (Int, Int) {
  from = @sources[..@after.size].find_where(source => source.is_new()) else @after.size
  (from, from + @new_count())
}

// The number of the triplet in which the letter at an offset of the message is now read, if it is.
pub fn Report.triplet_at(self, offset: Int) -> Int? {
  if @lead <= offset < @reading_end() { triplet_of(offset - @lead + 1) } else { none }
}

// The same for a letter of the chromosome.
pub fn Report.triplet_on(self, position: Int) -> Int? {
  if @message.has(position) { @triplet_at(@message.place_of(position)) } else { none }
}

pub fn Report.is_split(self, number: Int) -> Bool {
  @message.is_cut_between(@lead + 3 * number - 3, @lead + 3 * number - 1)
}

// The letters of the chromosome that are read in new triplets, from left to right.
pub fn Report.new_letters(self) -> List<Position> {
  var found = List<Position>()
  for i in 0..3 * @sources.size {
    if @sources[i / 3].is_new() and @message.spot(@lead + i) is :usual(position) {
      found.push(position)
    }
  }

  found.sorted()
}

// From the first usual coding letter that reading never reaches to the end of the usual stop. A
// deleted letter counts as lying where it was.
pub fn Report.unread_part(self, version: Version) -> Span? {
  require every coding in 1..=version.coding_size {
    @message.joined.has(version.to_chromosome(coding))
  }

  claim never panics except ["deep recursion"]
  claim if result is some(faded) {
    first = if version.strand() == :forward { faded.start } else { faded.last() }
    version.exons.has(first) and @message.place_of(first) >= @reading_end()
  }

  claim every coding in 1..=version.coding_size {
    position = version.to_chromosome(coding)
    (result is some(faded) and faded.has(position)) or @message.place_of(position) < @reading_end()
  }

  end = @reading_end()
  for coding in 1..=version.coding_size {
    position = version.to_chromosome(coding)
    if @message.place_of(position) >= end {
      return Span.between(position, version.to_chromosome(version.coding_size))
    }
  }

  none
}
