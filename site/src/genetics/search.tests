import ./invent { moth }

fn titles(query: Str) -> List<Text> { search(moth, query, "MOON5").map(found => found.title) }

test "genes are found by name or job, with names first" {
  expect titles(" silk1 ") == ["SILK1", "SILK10", "SILK11"]
  expect titles("bats")[0] == "ECHO1" and titles("g")[0] == "GLOW1"
}

test "every version's whole name finds just its gene, and nothing near that name does" {
  for gene in moth.genes {
    for query in gene.versions.flat_map(version => [version.name, version.name.lower_ascii()]) {
      expect search(moth, query, "MOON5") == search(moth, gene.name, "MOON5")[..1]
      expect titles(query) == [gene.name] and titles(query[1..]).is_empty()
    }

    expect titles("{gene.name}.").is_empty()
    expect titles("{gene.name}.{gene.versions.size + 1}").is_empty()
  }
}

test "a coding position is offered in each version that has it" {
  expect titles("c.249") == ["MOON5.1 c.249", "MOON5.2 c.249", "MOON5.3 c.249"]
  expect titles("moon5 c.250") == ["MOON5.1 c.250", "MOON5.3 c.250"]
  expect titles("glow6.2 c.1") == ["GLOW6.2 c.1"]
}

test "a colon may replace the space before a coding position or a name" {
  rest = each("c.229", "c.229del")
  expect titles("GLOW6.2{each(":", ": ", " : ")}{rest}") == ["GLOW6.2 {rest}"]
  expect titles("glow6:{rest}").size == 3 and titles("{each(":", "GLOW6::")}{rest}").is_empty()
}

test "a name is offered in each version that it fits, in either case" {
  expect titles(each("GLOW6 c.229C>T", "glow6 C.229c>t"))
    == ["GLOW6.1 c.229C>T", "GLOW6.3 c.229C>T"]
  expect titles("GLOW6 c.229del") == ["GLOW6.1 c.229del", "GLOW6.2 c.229del", "GLOW6.3 c.229del"]
  expect titles("c.249_250INSaac") == ["MOON5.1 c.249_250insAAC", "MOON5.3 c.249_250insAAC"]
}

test "a name may have 30 letters, and reach from the start to the end of the stop" {
  thirty = "A".repeat(30)
  name = each("c.1del", "c.876del", "c.229_258del", "c.847_876del", "c.875_876ins{thirty}")
  expect titles("GLOW6.1 {name}") == ["GLOW6.1 {name}"]
}

test "a name that doesn't fit finds nothing" {
  for name in [
    "c.229G>T",
    "c.229C>C",
    "c.229C>U",
    "c.229C>TT",
    "c.229CC>T",
    "c.229>T",
    "c.229C>",
    "c.229C",
    "c.C>T",
    "c.229é>T",
    "c.877A>C",
    "c.0del",
    "c.877del",
    "c.875_877del",
    "c.231_229del",
    "c.229_229del",
    "c.229_259del",
    "c.229_del",
    "c.del",
    "c.229delC",
    "c.0_9223372036854775807del",
    "c.9223372036854775807del",
    "c.228_230insG",
    "c.229_228insG",
    "c.228insG",
    "c.228_229ins",
    "c.228_229insGAU",
    "c.228_229ins{"A".repeat(31)}",
    "c.0_1insA",
    "c.876_877insA",
    "c.229dup",
    "c.229_231delinsA",
    "c.-1del",
    "c.229+1del",
  ] {
    expect (name, titles("GLOW6.1 {name}").size) == (name, 0)
  }
}

test "a deletion can't be named across a gap, but an insertion at an exon's end can" {
  // c.320 is the last letter of an exon.
  expect titles("MOON5.1 c.319_320del").size == 1 and titles("MOON5.1 c.320_321del").is_empty()
  expect search(moth, "MOON5.1 c.320_321insC", "").map(found => found.destination)
    == [Destination.change(1_904_362, :insert([:c]))]
}

test "nothing is offered that isn't on the chromosome" {
  expect titles(each("", "2400001", "-5", "c.0", "c.", "c.99999999999999999999", "5-é")).is_empty()
}

test "any text can be searched for" (query: Text) { expect titles(query).size <= moth.genes.size }
