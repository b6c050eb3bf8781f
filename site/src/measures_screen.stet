// Every measure, with its latest figure and a button to type in the next.
import icons { Icon }
import locale
import router
import extra/data_table
import ../../src/measures { ListedMeasure }
import ./layout { Shell }
import ./measure_forms { NewMeasureDialog, RecordDialog }
import ./phrases

view MeasuresScreen() at "/measures" in Shell {
  live rows = await Server.measures.list()
  live columns = [
    data_table.column("name", "Measure", cell_class: "wrap"),
    data_table.column("latest.value", "Latest", sortable: false, also_shows: ["figure"]),
    data_table.column("latest.date", "Dated"),
    data_table.actions_column("Record", width: 120),
  ]
  live table = data_table.table(@rows, row => "{row.id}", @columns, default_sort: "name")
  var is_adding = false
  var recording: ListedMeasure? = none

  <title>"Measures"</title>
  <header>
    <hgroup>
      <h1>"Measures"</h1>
      <p>"Type a figure in once, and it counts for every decision that depends on it."</p>
    </hgroup>
    <button class="primary" on.click={@is_adding = true}>
      <Icon name={icons.plus}/>"New measure"
    </button>
  </header>
  <data_table.DataTable table={@table} label="Measures" empty="Nothing is being measured yet.">
    view cell(row, field) {
      match field {
        "name" => <a href="/measures/{row.id}">{row.name}</a>
        "latest.value" => if row.latest is some(it) { "{phrases.amount(it.value, row.unit)}" }
        "latest.date" => if row.latest is some(it) {
          "{locale.date(it.date)}"
        } else {
          "No figures yet"
        }
        else => <button class="small" aria-label="Record {row.name}" on.click={@recording = row}>
          "Record"
        </button>
      }
    }
  </data_table.DataTable>
  if @is_adding {
    <NewMeasureDialog on.add={router.push("/measures/{value}")} on.close={@is_adding = false}/>
  }
  if @recording is some(row) {
    <RecordDialog measure_id={row.id} name={row.name} on.close={@recording = none}/>
  }
}
