// What a student can rely on, for each kind of change.
part of change

// What the three letters from an offset in the joined pieces stand for, after a swap.
spec fn Swap.read_at(self, dna: Dna, exons: Exons, offset: Int) -> Amino {
  decode(
    @letter(dna, exons.strand, exons.position_of(offset)),
    @letter(dna, exons.strand, exons.position_of(offset + 1)),
    @letter(dna, exons.strand, exons.position_of(offset + 2)),
  )
}

// A swap moves no letter, so its protein is read straight from the joined pieces.
pub proof fn swap_is_read_in_place(swap: Swap, dna: Dna, version: Version) {
  spec joined = swap.splice(dna, version)
  spec start = joined.read_before(version.to_chromosome(1))
  spec triplets = (joined.size - start) / 3
  spec after = Change.swap(swap).protein(dna, version)
  claim after.is_empty() == (swap.read_at(dna, joined, start) != :met)
  claim after.size <= triplets
  claim every i in 0..after.size {
    after[i] == swap.read_at(dna, joined, start + 3 * i) and after[i] != :stop
  }

  claim if 0 < after.size < triplets { swap.read_at(dna, joined, start + 3 * after.size) == :stop }

  prove triplets >= 1 by {
    // A gap that stays in moves the start by no more than it adds to the message.
    if version.role_of(swap.position) is :splice_signal(gap) {
      kept_gap_moves_the_rest(version.exons, gap, version.to_chromosome(1))
    }
  }

  message = Change.swap(swap).message(dna, version)
  prove message.has(version.to_chromosome(1))
    and message.place_of(version.to_chromosome(1)) == start
  prove every offset in 0..joined.size - 2 {
    Change.swap(swap).read_at(dna, message, offset) == swap.read_at(dna, joined, offset)
  }
}

// After a deletion or an insertion, each letter that's read is the one at its spot, in the message
// that proofs/message.stet describes.
pub proof fn indel_is_read_by_spots(indel: Indel, dna: Dna, version: Version, offset: Int) {
  require 0 <= offset < Message.after(indel, version.exons).size()

  spec message = Message.after(indel, version.exons)
  spec letter = Change.indel(indel).letter_in(dna, message, offset)
  claim Change.indel(indel).message(dna, version) == message
  claim if message.spot(offset) is :usual(position) {
    letter == dna.letter(version.strand(), position)
  }

  claim if message.spot(offset) is :inserted(index) { letter == message.inserted[index] }
}

// A change is never blamed for a protein that it has nothing to do with.
pub proof fn is_harmless_elsewhere(swap: Swap, dna: Dna, version: Version) {
  require version.starts_on(dna) and not version.exons.has(swap.position)
  require version.role_of(swap.position) is not :splice_signal(_)
  claim Change.swap(swap).protein(dna, version) == version.protein(dna)

  prove Change.swap(swap).join(dna, Message.of(version.exons)) == dna.join(version.exons)
}

pub proof fn indel_is_harmless_outside(indel: Indel, dna: Dna, version: Version) {
  require version.starts_on(dna) and not indel.touches(version.exons.extent())

  spec change = Change.indel(indel)
  claim change.protein(dna, version) == version.protein(dna)
  claim change.verdict(dna, version) == :unchanged

  message = change.message(dna, version)
  prove indel.splice(version.exons) == version.exons
  prove message.deleted == 0 and message.inserted.is_empty()
  prove change.join(dna, message) == dna.join(version.exons)
}

// After a change in an exon, each amino acid still comes from its triplet's three letters, even if
// the changed one is on the far side of a gap from the others.
pub proof fn changed_triplet_is_read_as_one(swap: Swap, dna: Dna, version: Version, number: Int) {
  require version.exons.has(swap.position) and 1 <= number <= version.coding_size / 3
  claim if Change.swap(swap).protein(dna, version).get(number - 1) is some(amino) {
    amino == swap.amino(dna, version, number)
  }
}

// Nothing before the start or after the stop matters, even if it leaves a gap in the message.
pub proof fn is_harmless_outside_the_triplets(swap: Swap, dna: Dna, version: Version) {
  require version.works_on(dna)
  require version.is_before_start(swap.position) or version.is_after_stop(swap.position)
  claim Change.swap(swap).protein(dna, version) == version.protein(dna)

  joined = swap.splice(dna, version)
  start = joined.read_before(version.to_chromosome(1))
  stays_in_step(swap, dna, version, version.coding_size)
  prove every i in 0..version.coding_size / 3 {
    swap.read_at(dna, joined, start + 3 * i) == version.amino(dna, i + 1)
  } by {
    stays_in_step(swap, dna, version, 3 * i + 1)
    stays_in_step(swap, dna, version, 3 * i + 2)
    stays_in_step(swap, dna, version, 3 * i + 3)
  }

  swap_is_read_in_place(swap, dna, version)
  runs_from_start_to_stop(version, dna)
}

// After such a change, each coding letter is as far from the start in the message as it was.
proof fn stays_in_step(swap: Swap, dna: Dna, version: Version, coding: Int) {
  require version.is_before_start(swap.position) or version.is_after_stop(swap.position)
  require 1 <= coding <= version.coding_size

  spec joined = swap.splice(dna, version)
  spec first = version.to_chromosome(1)
  spec position = version.to_chromosome(coding)
  spec offset = joined.read_before(first) + coding - 1
  claim 0 <= offset < joined.size and joined.position_of(offset) == position
  claim position != swap.position

  last = version.to_chromosome(version.coding_size)

  // The letter lies between the start and the stop, so it isn't the changed one.
  keeps_order(version.exons, position, first)
  keeps_order(version.exons, last, position)

  // A gap that stays in moves both the start and the letter, or neither.
  if version.role_of(swap.position) is :splice_signal(gap) {
    kept_gap_moves_the_rest(version.exons, gap, first)
    kept_gap_moves_the_rest(version.exons, gap, position)
  }

  prove joined.offset_of(position) == offset
}

// A change to a triplet is silent, loses the start, makes a stop, loses the stop or swaps one amino
// acid. None of that depends on whether the triplet is split between exons.
pub proof fn changes_one_triplet(swap: Swap, dna: Dna, version: Version, coding: Int) {
  require version.works_on(dna) and version.to_coding(swap.position) == coding

  spec change = Change.swap(swap)
  spec number = triplet_of(coding)
  spec was = version.amino(dna, number)
  spec now = swap.amino(dna, version, number)
  spec before = version.protein(dna)
  spec after = change.protein(dna, version)
  spec is_start_lost = number == 1 and now != was
  claim if now == was { after == before }
  claim after.is_empty() == is_start_lost
  claim if now == :stop { after.size == number - 1 }
  claim if was == :stop and now != :stop { after.size > before.size }
  claim if was != :stop and now != :stop and not is_start_lost { after.size == before.size }
  claim every i in 0..min(before.size, after.size) {
    after[i] == if i + 1 == number { now } else { before[i] }
  }

  swap_is_read_in_place(swap, dna, version)
  runs_from_start_to_stop(version, dna)
  prove swap.splice(dna, version) == version.exons
  prove every i in 0..version.coding_size / 3 {
    swap.read_at(dna, version.exons, version.lead + 3 * i)
      == if i + 1 == number { now } else { version.amino(dna, i + 1) }
  }

  // Only one triplet differs, so reading can end only there, at the usual stop or beyond it.
  prove swap.read_at(dna, version.exons, version.lead) == if number == 1 { now } else { :met }
  prove swap.read_at(dna, version.exons, version.lead + 3 * (number - 1)) == now
  prove if number <= before.size {
    was != :stop and swap.read_at(dna, version.exons, version.lead + 3 * before.size) == :stop
  }

  prove version.exons.read_before(version.to_chromosome(1)) == version.lead
  prove if 0 < after.size <= before.size {
    swap.read_at(dna, version.exons, version.lead + 3 * after.size) == :stop
  }

  prove if after.size < before.size {
    before[after.size] != :stop and version.amino(dna, after.size + 1) != :stop
  }

  prove if after.size > before.size {
    after[before.size] != :stop
      and swap.read_at(dna, version.exons, version.lead + 3 * before.size) != :stop
  }

  prove if after.size >= number { after[number - 1] == now and now != :stop }
}

// The preview squares have the verdict that making the whole protein again would give.
pub proof fn quick_verdict_agrees(swap: Swap, dna: Dna, version: Version) {
  require version.works_on(dna)
  claim swap.quick_verdict(dna, version) == Change.swap(swap).verdict(dna, version)

  runs_from_start_to_stop(version, dna)
  match version.role_of(swap.position) {
    :coding(coding) => changes_one_triplet(swap, dna, version, coding)
    :before_start | :after_stop => is_harmless_outside_the_triplets(swap, dna, version)
    :outside | :in_gap => is_harmless_elsewhere(swap, dna, version)
    :splice_signal(_) => {}
  }
}

// Whether reading meets a stop that begins earlier in the changed message than the usual stop.
spec fn Change.stops_early(self, dna: Dna, version: Version) -> Bool {
  message = @message(dna, version)
  end = message.place_of(version.to_chromosome(1)) + 3 * @protein(dna, version).size
  end < message.place_of(version.to_chromosome(version.coding_size - 2))
    and end + 3 <= message.size()
    and @read_at(dna, message, end) == :stop
}

// A protein is cut short if there's none, or if it stops early without all of the usual one.
pub proof fn means_cut_short(change: Change, dna: Dna, version: Version) {
  require version.works_on(dna)

  spec before = version.protein(dna)
  spec after = change.protein(dna, version)
  claim (change.verdict(dna, version) == :cut_short)
    == (after.is_empty() or (change.stops_early(dna, version) and not after.starts_with(before)))
}

// Unlike a deletion, a swap can't make a protein shorter without cutting it short.
pub proof fn shorter_is_cut_short(swap: Swap, dna: Dna, version: Version) {
  require version.works_on(dna)

  spec change = Change.swap(swap)
  claim if change.protein(dna, version).size < version.protein(dna).size {
    change.verdict(dna, version) == :cut_short
  }

  // A gap that stays in can only move the usual stop further from the start.
  (start, stop) = (version.to_chromosome(1), version.to_chromosome(version.coding_size - 2))
  keeps_order(version.exons, start, stop)
  if version.role_of(swap.position) is :splice_signal(gap) {
    kept_gap_moves_the_rest(version.exons, gap, start)
    kept_gap_moves_the_rest(version.exons, gap, stop)
  }
}

// A student is always told if an early stop costs a protein any one of its usual amino acids.
pub proof fn loss_is_cut_short(swap: Swap, dna: Dna, version: Version, lost: Int) {
  require version.works_on(dna) and Change.swap(swap).stops_early(dna, version)
  require 0 <= lost < version.protein(dna).size
  require Change.swap(swap).protein(dna, version).get(lost) != version.protein(dna)[lost]
  claim swap.quick_verdict(dna, version) == :cut_short

  // The card's verdict follows the rule, and the preview square has the same one.
  means_cut_short(Change.swap(swap), dna, version)
  quick_verdict_agrees(swap, dna, version)
}
