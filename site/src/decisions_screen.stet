// Every decision that has been proposed, in a table to search and sort.
import icons { Icon }
import locale
import extra/data_table { DataTable, FilterOption }
import ../../src/decisions
import ../../src/stage { Stage }
import ./layout { Shell }
import ./stage_badge { StageBadge, stage_label }

view DecisionsScreen() at "/decisions" in Shell {
  live rows = await Server.decisions.list()
  live stages =
    Stage.all.map(stage => FilterOption { value: stage.name, label: stage_label(stage) })
  live columns = [
    data_table.column("title", "Decision", cell_class: "wrap"),
    data_table.column("id", "No."),
    data_table.column("stage", "Status", options: @stages),
    data_table.column("author", "Proposed by", filter: true),
    data_table.column("proposed_on", "Proposed"),
  ]
  live table = data_table.table(@rows, row => "{row.id}", @columns)

  <title>"Decisions"</title>
  <header>
    <hgroup><h1>"Decisions"</h1><p>"Everything that the team has voted on."</p></hgroup>
    <a class="button primary" href="/propose"><Icon name={icons.plus}/>"Propose a decision"</a>
  </header>
  <DataTable table={@table} label="Decisions" empty="Nothing has been proposed yet.">
    view cell(row, field) {
      match field {
        "title" => <a class="row-link" href="/decisions/{row.id}">{row.title}</a>
        "stage" => <StageBadge stage={row.stage}/>
        "proposed_on" => "{locale.date(row.proposed_on)}"
        else => "{@table.cell_text(row, field)}"
      }
    }
  </DataTable>
}
