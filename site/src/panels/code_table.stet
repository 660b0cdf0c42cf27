import fields
import unicode
import extra/data_table { Query, column }
import ../genetics/bases { Base, spell }
import ../genetics/code { Amino, decode }

pub data CodeRow { title: Text, short: Text, letter: Text, triplets: Text, chemistry: Text }
pub CodeRow is fields.Fields

const rows = Amino.all.map(amino => CodeRow {
  title: amino.title,
  short: amino.short,
  letter: amino.letter,
  triplets: spellings(amino).join(" "),
  chemistry: amino.chemistry.label,
})

fn spellings(amino: Amino) -> List<Text> {
  var found = List<Text>()
  for first in Base.all {
    for second in Base.all {
      for third in Base.all {
        if decode(first, second, third) == amino { found.push(spell([first, second, third])) }
      }
    }
  }

  found
}

// The table's own search looks inside words too, so it would find GAT in "Negative".
fn rows_to_search(search: Str) -> List<CodeRow> {
  wanted = unicode.trim(search).upper_ascii()
  meant = Amino.all.first_where(amino => spellings(amino).has(wanted)) else return rows
  rows.filter(row => row.title == meant.title)
}

pub view CodeTable() {
  var query = Query {}
  live columns = [
    column("title", "Amino acid"),
    column("short", "Short name"),
    column("letter", "Letter"),
    column("triplets", "Triplets", cell_class: "spelled"),
    column("chemistry", "Kind"),
  ]
  live searched = rows_to_search(@query.search)
  live table =
    data_table.table(@searched, row => row.title, @columns, @query, on.query: @query = value)

  <div class="stack">
    <data_table.Search table={@table} label="Find a triplet or an amino acid"/>
    <data_table.Table table={@table} label="The genetic code"/>
  </div>
}
