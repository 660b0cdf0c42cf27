// A lane's fading from afar agrees with its triplets up close.
part of report

// From afar, a coding letter that's still in the message is faded just if it isn't read.
pub proof fn fades_just_the_unread(dna: Dna, version: Version, change: Change, coding: Int) {
  require 1 <= coding <= version.coding_size

  spec report = Report(dna, version, change)
  spec position = version.to_chromosome(coding)
  claim if report.message.has(position) {
    (report.unread_part(version) is some(faded) and faded.has(position))
      == (report.triplet_on(position) is none)
  }

  // The changed message has the start, this letter and the first that's faded in their usual order.
  keeps_order(version.exons, position, version.to_chromosome(1))
  keeps_order(report.message.joined, position, version.to_chromosome(1))
  prove report.lead <= report.message.place_of(position)
  if report.unread_part(version) is some(faded) {
    spec first = if version.strand() == :forward { faded.start } else { faded.last() }
    keeps_order(report.message.joined, first, position)
  }
}
