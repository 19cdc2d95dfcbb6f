// A table of every match that has been revealed, which a class can download and pool.
import browser
import csv
import fields
import extra/data_table
import ./finding { miss_text }
import ./plate_run { PlateRun }
import ./portfolio { Kept }
import ./scene { hex }
import ./setup { Setup }

data Entry {
  plate: Text,
  number: Int,
  place: Text,
  reference: Text,
  yours: Text,
  steps: Int,
  difference: Text,
}

Entry is fields.Fields
Entry is csv.Csv

fn entries(runs: [PlateRun], kept: [Kept]) -> List<Entry> {
  bridged = runs.filter(run => run.progress().is_bridged)
  bridged.flat_map(run => entries_of(run.plate.title, Setup.of_plate(run)))
    + kept.flat_map(it => entries_of(it.title(), Setup.of_measurement(it.run)))
}

fn entries_of(title: Str, setup: Setup) -> List<Entry> {
  var found = List<Entry>()
  for index, made in setup.run.matches() {
    found.push(Entry {
      plate: title,
      number: index + 1,
      place: if made.is_swapped { setup.places.1 } else { setup.places.0 },
      reference: "{setup.reference}",
      yours: "{setup.scale.color(made.chosen)}",
      steps: made.miss(),
      difference: miss_text(setup.scale, made),
    })
  }

  found
}

fn download(rows: [Entry]) {
  var sheet = csv.Writer.for_programs(',')
  sheet.write_header<Entry>()
  for row in rows { sheet.write_record(row) }

  Files.download(File([sheet.take_text()], "color-matches.csv"))
}

pub view MatchLog(runs: [PlateRun], kept: [Kept]) {
  // The table has no pager, so its one page is the largest that there can be.
  var query = data_table.Query { page_size: 0xffff_ffff }

  live rows = entries(runs, kept)
  live columns = [
    data_table.column("plate", "Plate"),
    data_table.column("number", "Match"),
    data_table.column("place", "The reference was"),
    data_table.column("reference", "Reference", sortable: false),
    data_table.column("yours", "Yours", sortable: false),
    data_table.column("steps", "Yours was"),
  ]
  live table = data_table.table(
    @rows,
    entry => "{entry.plate} {entry.number}",
    @columns,
    query: @query,
    on.query: @query = value,
  )

  if @rows.is_empty() { return }
  <details>
    <summary>"Every match, with its colors"</summary>
    <data_table.Table table={@table} label="Your matches">
      view cell(entry, field) {
        match field {
          "reference" => <Swatch code={entry.reference}/>
          "yours" => <Swatch code={entry.yours}/>
          "steps" => "{entry.difference}"
          else => "{@table.cell_text(entry, field)}"
        }
      }
    </data_table.Table>
    <button on.click={download(@rows)}>"Download as CSV"</button>
  </details>
}

view Swatch(code: Str) {
  <span><span class="swatch" style.background-color="{hex(code)}"></span>{code}</span>
}
