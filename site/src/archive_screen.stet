// Every survey that has closed, to search and sort.
import fields
import locale
import extra/data_table { DataTable }
import ../../share/comparison
import ../../share/sides
import ../../src/listing { ClosedSurvey }
import ./findings
import ./layout { Shell }
import ./typed { Typed }

data ArchiveRow {
  id: Text,
  title: Text,
  finding: Text,
  researcher: Text,
  answers: Int,
  closed_at: Moment,
}

ArchiveRow is fields.Fields

fn row_for(survey: ClosedSurvey) -> ArchiveRow {
  ArchiveRow {
    id: survey.id,
    title: survey.title,
    finding: findings.headline(comparison.finding(survey.tally, survey.outcome)),
    researcher: survey.researcher,
    answers: sides.total(survey.tally.answered()),
    closed_at: survey.closed_at,
  }
}

view ArchiveScreen() at "/results" in Shell {
  live surveys = await Server.listing.all_results()
  live columns = [
    data_table.column("title", "Survey", cell_class: "wrap"),
    data_table.column("finding", "Finding", sortable: false, cell_class: "wrap"),
    data_table.column("researcher", "Researcher", filter: true),
    data_table.column("answers", "Answers"),
    data_table.column("closed_at", "Closed"),
  ]
  live table =
    data_table.table(@surveys.map(row_for), row => row.id, @columns, default_sort: "-closed_at")

  <title>"Results"</title>
  <header>
    <hgroup><h1>"Results"</h1><p>"Every survey that has closed, and what it found."</p></hgroup>
  </header>
  <DataTable table={@table} label="Results" empty="No survey has closed yet.">
    view cell(row, field) {
      match field {
        "title" => <a class="row-link" href="/surveys/{row.id}"><Typed text={row.title}/></a>
        "researcher" => <Typed text={row.researcher}/>
        "closed_at" => "{locale.moment_date(row.closed_at)}"
        else => "{@table.cell_text(row, field)}"
      }
    }
  </DataTable>
}
