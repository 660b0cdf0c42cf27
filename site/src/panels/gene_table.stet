import fields
import extra/data_table { DataTable, column }
import ../genetics/invent { moth }
import ../state/camera

pub data GeneRow {
  name: Text,
  job: Text,
  strand: Text,
  start: Int,
  letters: Int,
  exons: Int,
  versions: Int,
}

pub GeneRow is fields.Fields

const rows = moth.genes.map(gene => GeneRow {
  name: gene.name,
  job: gene.job,
  strand: "{gene.strand().arrow} {gene.strand().name}",
  start: gene.extent().start,
  letters: gene.extent().size(),
  exons: gene.exon_spans().size,
  versions: gene.versions.size,
})

fn show(row: GeneRow) { camera.show_gene(moth.gene_named(row.name)) }

pub view GeneTable() {
  live columns = [
    column("name", "Gene"),
    column("job", "What it does", filter: true),
    column("strand", "Strand", filter: true),
    column("start", "Left end", numeric: true),
    column("letters", "Length", numeric: true),
    column("exons", "Exons", numeric: true),
    column("versions", "Versions", numeric: true),
  ]
  live table = data_table.table(rows, row => row.name, @columns)

  <DataTable table={@table} label="Genes">
    view cell(row, field) {
      match field {
        "name" => <button class="link" on.click={show(row)}>{row.name}</button>
        "start" => "{row.start.with_commas()}"
        "letters" => "{row.letters.with_commas()}"
        else => "{@table.cell_text(row, field)}"
      }
    }
  </DataTable>
}
