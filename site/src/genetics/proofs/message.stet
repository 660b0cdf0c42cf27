// A changed message has just the letters that it should, in the order that they're read.
part of message

// Every letter that's left is read once, and no other letter of the chromosome is.
pub proof fn has_each_letter_once(message: Message, offset: Int, position: Int) {
  claim (0 <= offset < message.size() and message.spot(offset) == :usual(position))
    == (message.has(position) and message.place_of(position) == offset)
}

pub proof fn is_in_order(message: Message, a: Int, b: Int) {
  require message.has(a) and message.has(b)
  claim (message.place_of(a) < message.place_of(b))
    == if message.joined.strand == :forward { a < b } else { a > b }
}

pub proof fn lacks_just_the_deleted(indel: Indel, usual: Exons, position: Int) {
  claim Message.after(indel, usual).has(position)
    == (indel.splice(usual).has(position) and not indel.deletes(position))

  // A letter's offset tells which side of the deletion's start it's on.
  counts_one_side(indel.splice(usual), position, indel.start)

  // The same goes for its end.
  counts_one_side(indel.splice(usual), position, indel.end)
}

// Inserted letters are read together, after just those letters that come before their place.
pub proof fn inserts_in_place(indel: Indel, usual: Exons, index: Int, position: Int) {
  require indel.joins(indel.splice(usual)) and 0 <= index < indel.letters.size

  spec message = Message.after(indel, usual)
  spec is_forward = usual.strand == :forward
  claim message.inserted.size == indel.letters.size
  claim message.spot(message.at + index) == :inserted(index)
  claim message.inserted[index]
    == if is_forward {
      indel.letters[index]
    } else {
      partner(indel.letters[indel.letters.size - 1 - index])
    }

  claim if message.has(position) {
    (message.place_of(position) < message.at) == ((position < indel.start) == is_forward)
  }

  counts_one_side(indel.splice(usual), position, indel.start)
}
