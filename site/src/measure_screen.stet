// One measure, with the log of all that has been typed in for it.
import icons { Icon }
import locale
import time { Date }
import extra/data_table
import ../../share/values { written }
import ../../src/measure_limits { LimitInUse }
import ../../src/measures { LogEntry }
import ../../src/records { Measure }
import ./chart { Chart }
import ./gaps { gap_after }
import ./layout { Shell }
import ./measure_forms { CorrectDialog, RecordDialog, WithdrawDialog }
import ./phrases
import ./stage_badge { StageBadge }

view MeasureScreen(id: Int) at "/measures/{id}" in Shell {
  live measure = await Server.measures.one(id)
  live today = await Server.measures.today()
  var is_recording = false
  var is_correcting = false

  <title>{@measure.name}</title>
  <header>
    <hgroup><h1>{@measure.name}</h1><p>"Unit: {@measure.unit}"</p></hgroup>
    <div class="row">
      if @measure.may_correct {
        <button on.click={@is_correcting = true}><Icon name={icons.pencil}/>"Correct"</button>
      }
      <button class="primary" on.click={@is_recording = true}>
        <Icon name={icons.plus}/>"Record a measurement"
      </button>
    </div>
  </header>
  <Chart points={@measure.points} unit={@measure.unit}/>
  if not @measure.limits.is_empty() {
    <section>
      <h2>"Decisions that depend on this"</h2>
      <ul class="list">
        for i, limit in @measure.limits key i { <LimitRow limit={limit} today={@today}/> }
      </ul>
    </section>
  }
  <section>
    <h2>"Log"</h2>
    <MeasureLog measure_id={id} unit={@measure.unit} entries={@measure.log}/>
  </section>
  if @is_recording {
    <RecordDialog measure_id={id} name={@measure.name} on.close={@is_recording = false}/>
  }
  if @is_correcting {
    <CorrectDialog
      id={id}
      saved={Measure { name: @measure.name, unit: @measure.unit }}
      on.close={@is_correcting = false}
    />
  }
}

view LimitRow(limit: LimitInUse, today: Date) {
  <li>
    <div>
      <a href="/decisions/{limit.decision_id}">{limit.title}</a>
      <small>
        "Vote again if {phrases.limit(limit.named)}."
        if limit.crossing is some(crossing) {
          " Crossed on {locale.date(crossing.date)}."
        } else if gap_after(limit.named.condition, limit.latest, today) is some(reason) {
          " Needs measuring: {reason}."
        }
      </small>
    </div>
    <StageBadge stage={limit.stage}/>
  </li>
}

view MeasureLog(measure_id: Int, unit: Str, entries: List<LogEntry>) {
  live columns = [
    data_table.column("date", "Date"),
    data_table.column("value", "Value"),
    data_table.column("recorder", "Typed in by"),
    data_table.column("note", "Note", sortable: false, cell_class: "wrap"),
    data_table.actions_column("Withdraw", width: 120),
  ]
  live table = data_table.table(entries, entry => entry.id, @columns, default_sort: "-date")
  var withdrawing: LogEntry? = none

  <data_table.Table table={@table} label="Log" empty="Nothing has been typed in yet.">
    view cell(entry, field) {
      <LogCell entry={entry} field={field} on.withdraw={@withdrawing = entry}/>
    }
  </data_table.Table>
  <data_table.Footer table={@table}/>
  if @withdrawing is some(entry) {
    <WithdrawDialog
      measure_id={measure_id}
      unit={unit}
      entry={entry}
      on.close={@withdrawing = none}
    />
  }
}

view LogCell(entry: LogEntry, field: Str, on.withdraw) {
  value = written(entry.value)
  date = locale.date(entry.date)

  match field {
    "date" => "{date}"
    "value" => if entry.withdrawn_because is none { "{value}" } else { <del>{value}</del> }
    "recorder" => "{entry.recorder}"
    "note" => {
      "{entry.note}"
      if entry.withdrawn_because is some(reason) { <div class="muted">"Withdrawn: {reason}"</div> }
    }
    else => if entry.may_withdraw {
      <button class="ghost small" aria-label="Withdraw {value} on {date}" on.click={on.withdraw()}>
        "Withdraw"
      </button>
    }
  }
}
