import ./invent { moth }

fn titles(query: Str) -> List<Text> { search(moth, query, "MOON5").map(found => found.title) }

test "genes are found by name or job, with names first" {
  expect titles(" silk1 ") == ["SILK1", "SILK10", "SILK11"]
  expect titles("bats")[0] == "ECHO1" and titles("g")[0] == "GLOW1"
}

test "every version's whole name finds just its gene, and nothing near that name does" {
  for gene in moth.genes {
    for query in gene.versions.flat_map(version => [version.name, version.name.lower_ascii()]) {
      expect search(moth, query, "MOON5") == search(moth, gene.name, "MOON5")[..1]
      expect titles(query) == [gene.name] and titles(query[1..]).is_empty()
    }

    expect titles("{gene.name}.").is_empty()
    expect titles("{gene.name}.{gene.versions.size + 1}").is_empty()
  }
}

test "a coding position is offered in each version that has it" {
  expect titles("c.249") == ["MOON5.1 c.249", "MOON5.2 c.249", "MOON5.3 c.249"]
  expect titles("moon5 c.250") == ["MOON5.1 c.250", "MOON5.3 c.250"]
  expect titles("glow6.2 c.1") == ["GLOW6.2 c.1"]
}

test "nothing is offered that isn't on the chromosome" {
  expect titles(each("", "2400001", "-5", "c.0", "c.", "c.99999999999999999999", "5-é")).is_empty()
}

test "any text can be searched for" (query: Text) { expect titles(query).size <= moth.genes.size }
