import test_tabs { BrowserTab, css, open_tab, wait }
import ../genetics/helpers as genetics { model_protein }
import ../helpers { click, location }

with test_tabs

test "the table of genes describes each one, and leads to it" {
  tab = open_tab("/")
  tab.click("Genes")
  rows = tab.texts(css("tbody tr"))
  expect rows[0] == "WHIFF1 Picks up scents → forward 30,000 5,151 4 1"
  expect rows[2] == "SIP1 Digests nectar ← reverse 79,090 5,105 3 2"
  click(tab, "GLOW1")
  expect location(tab) == "326,843 – 333,823" and tab.bounding_box(css("#track")).y >= 0.0
}

test "a triplet can be looked up in the genetic code" {
  tab = open_tab("/")
  tab.click("Genetic code")
  expect tab.count(css("tbody tr")) == 21
  tab.type("Find a triplet or an amino acid", "ata")
  wait(1s)
  expect tab.texts(css("tbody tr")) == ["Isoleucine Ile I ATA ATC ATT Water-repelling"]
}

// The amino acids that Genetic code lists for a search.
fn look_up(tab: BrowserTab, search: Str) -> List<Text> {
  tab.type("Find a triplet or an amino acid", search)
  wait(1s)
  tab.texts(css("tbody tr > :first-child"))
}

test "GAT means only aspartic acid, but a word still finds every row that has it" {
  tab = open_tab("/")
  tab.click("Genetic code")
  for search in ["GAT", "gat", " GAT "] { expect look_up(tab, search) == ["Aspartic acid"] }
  expect look_up(tab, "TAA") == ["Stop"]
  for search in ["negative", "gati", "egat"] {
    expect look_up(tab, search) == ["Aspartic acid", "Glutamic acid"]
  }

  expect look_up(tab, "Ala") == ["Alanine", "Phenylalanine"]
  expect look_up(tab, "").size == 21
}

test "each of the 64 triplets lists just what it means, in either case and with spaces around it" {
  set_time_limit(2m)
  tab = open_tab("/")
  tab.click("Genetic code")
  first = each("A", "C", "G", "T")
  for second in "ACGT".chars {
    for third in "ACGT".chars {
      triplet = "{first}{second}{third}"
      meaning = model_protein(triplet)
      for search in [triplet, "  {triplet.lower_ascii()}\u{a0}"] {
        _ = look_up(tab, search)
        expect (search, tab.texts(css("tbody tr > :nth-child(3)")))
          == (search, [if meaning == "" { "*" } else { meaning }])
      }
    }
  }
}
