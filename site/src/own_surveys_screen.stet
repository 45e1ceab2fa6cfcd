// A researcher's own surveys, at every stage.
import icons { Icon }
import locale
import extra/data_table { DataTable }
import ../../src/account
import ../../src/listing
import ./layout { Shell }
import ./typed { Typed }

view OwnSurveysScreen() at "/research" in Shell {
  live me = await Server.account.me()
  live surveys = await Server.listing.own_surveys()
  live columns = [
    data_table.column("title", "Survey", cell_class: "wrap"),
    data_table.column("status", "Status", filter: true),
    data_table.column("started", "Started"),
    data_table.column("answered", "Answered"),
    data_table.column("created_at", "Written"),
  ]
  live table = data_table.table(@surveys, row => row.id, @columns, default_sort: "-created_at")

  <title>"My surveys"</title>
  <header>
    <hgroup>
      <h1>"My surveys"</h1>
      <p>"Write a draft, open it, and close it when you have enough answers."</p>
    </hgroup>
    if @me.is_researcher {
      <a class="button primary" href="/research/new"><Icon name={icons.plus}/>"New survey"</a>
    }
  </header>
  <DataTable table={@table} label="My surveys" empty="You have no surveys.">
    view cell(row, field) {
      match field {
        "title" => <a class="row-link" href="/surveys/{row.id}"><Typed text={row.title}/></a>
        "status" => <span
          class="badge"
          class.success={row.status is :open}
          class.warning={row.status is :draft}
        >
          {@table.cell_text(row, field)}
        </span>
        "created_at" => "{locale.moment_date(row.created_at)}"
        else => "{@table.cell_text(row, field)}"
      }
    }
  </DataTable>
}
