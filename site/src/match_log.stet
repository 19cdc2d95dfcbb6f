// A table of every match that has been revealed, which a class can download and pool.
import browser
import csv
import fields
import extra/data_table
import ./finding { miss_text }
import ./essays
import ./run { Run }
import ./scene { hex }

data Entry {
  plate: Text,
  number: Int,
  place: Text,
  reference: Text,
  yours: Text,
  steps: Int,
  difference: Text,
}

Entry is fields.Fields
Entry is csv.Csv

fn entries(runs: [Run]) -> List<Entry> {
  var found = List<Entry>()
  for run in runs {
    if not run.is_bridged { continue }
    (scale, terms) = (run.plate.scale, essays.terms(run.plate))
    for index, made in run.matches() {
      found.push(Entry {
        plate: run.plate.title,
        number: index + 1,
        place: if made.is_swapped { terms.swapped_place } else { terms.usual_place },
        reference: "{run.reference_color()}",
        yours: "{scale.color(made.chosen)}",
        steps: made.miss(),
        difference: miss_text(scale, made),
      })
    }
  }

  found
}

fn download(rows: [Entry]) {
  var sheet = csv.Writer.for_programs(',')
  sheet.write_header<Entry>()
  for row in rows { sheet.write_record(row) }

  Files.download(File([sheet.take_text()], "color-matches.csv"))
}

pub view MatchLog(runs: [Run]) {
  live rows = entries(runs)
  live columns = [
    data_table.column("plate", "Plate"),
    data_table.column("number", "Match"),
    data_table.column("place", "The reference was"),
    data_table.column("reference", "Reference", sortable: false),
    data_table.column("yours", "Yours", sortable: false),
    data_table.column("steps", "Yours was"),
  ]
  live table = data_table.table(@rows, entry => "{entry.plate} {entry.number}", @columns)

  if @rows.is_empty() { return }
  <details>
    <summary>"Every match, with its colors"</summary>
    <data_table.Table table={@table} label="Your matches">
      view cell(entry, field) {
        match field {
          "reference" => <Swatch code={entry.reference}/>
          "yours" => <Swatch code={entry.yours}/>
          "steps" => "{entry.difference}"
          else => "{@table.cell_text(entry, field)}"
        }
      }
    </data_table.Table>
    <button on.click={download(@rows)}>"Download as CSV"</button>
  </details>
}

view Swatch(code: Str) {
  <span><span class="swatch" style.background-color="{hex(code)}"></span>{code}</span>
}
