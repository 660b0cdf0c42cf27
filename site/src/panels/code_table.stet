import fields
import extra/data_table { column }
import ../genetics/bases { Base, spell }
import ../genetics/code { Amino, decode }

pub data CodeRow { title: Text, short: Text, letter: Text, triplets: Text, chemistry: Text }
pub CodeRow is fields.Fields

const rows = Amino.all.map(amino => CodeRow {
  title: amino.title,
  short: amino.short,
  letter: amino.letter,
  triplets: spellings(amino).join(" "),
  chemistry: amino.chemistry.label,
})

fn spellings(amino: Amino) -> List<Text> {
  var found = List<Text>()
  for first in Base.all {
    for second in Base.all {
      for third in Base.all {
        if decode(first, second, third) == amino { found.push(spell([first, second, third])) }
      }
    }
  }

  found
}

pub view CodeTable() {
  live columns = [
    column("title", "Amino acid"),
    column("short", "Short name"),
    column("letter", "Letter"),
    column("triplets", "Triplets", cell_class: "spelled"),
    column("chemistry", "Kind"),
  ]
  live table = data_table.table(rows, row => row.title, @columns)

  <div class="stack">
    <data_table.Search table={@table} label="Find a triplet or an amino acid"/>
    <data_table.Table table={@table} label="The genetic code"/>
  </div>
}
