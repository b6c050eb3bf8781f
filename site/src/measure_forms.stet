// The dialogs that add or correct a measure, type in a measurement and withdraw one.
import editing { Draft }
import locale
import time { Date }
import widgets/toasts
import ../../share/values { Value }
import ../../src/limits
import ../../src/measures { LogEntry, Repeat }
import ../../src/records { Measure, Remark }
import ./form_dialog { DialogButtons, FormDialog }
import ./layout { Field }
import ./phrases

// `on.add` is given the new measure's number.
pub view NewMeasureDialog(on.add: Int, on.close) {
  <FormDialog title="New measure" on.close={on.close()}>
    <form
      on.submit={
        id = await Server.measures.add(form)
        await on.add(id)
      }
    >
      <Field
        label="What is measured"
        name="name"
        placeholder="Shutdowns on row C"
        required
        autofocus
      />
      <Field label="Unit" name="unit" placeholder="stops, MWh, %" required/>
      <p class="muted">
        "A lead can correct either later, until a dissenter's condition is on this measure."
      </p>
      <DialogButtons accept="Add measure" on.cancel={on.close()}/>
    </form>
  </FormDialog>
}

pub view CorrectDialog(id: Int, saved: Measure, on.close) {
  live is_in_use = Server.measures.is_in_use(id)
  var draft = Draft.of(saved)

  <FormDialog title="Correct this measure" on.close={on.close()}>
    <form
      edits={edit @draft}
      key={id}
      on.submit={
        await Server.measures.correct(id, form)
        await on.close()
      }
    >
      <Field label="What is measured" value={edit @draft.name} required autofocus/>
      <Field label="Unit" value={edit @draft.unit} required/>
      <p class="muted">
        if @is_in_use == true {
          "Neither its name nor its unit can change now, since that could move a dissenter's condition."
        } else {
          "Its figures stay as they are. No number is converted."
        }
      </p>
      <DialogButtons accept="Save" on.cancel={on.close()}/>
    </form>
  </FormDialog>
}

// The measure may be corrected while this is open, so `name` is only shown until its wording comes.
pub view RecordDialog(measure_id: Int, name: Str, on.close) {
  live measure = Server.measures.wording(measure_id)
  live days_totaled = Server.limits.days_totaled(measure_id)
  var repeats: List<Repeat> = []
  var is_another = false

  // This is asked for once. A live value would change the field at midnight, and would begin with
  // the screen's last answer, which may be yesterday.
  var opened_on: Date? = none

  task ask_for_today {
    while @opened_on is none {
      @opened_on = await Server.measures.today() catch _ {
        await sleep(2s)
        continue
      }
    }
  }

  fn ask_about(found: List<Repeat>) {
    @repeats = found
    @is_another = false
  }

  fn save(date: Date, value: Value, note: Remark) {
    besides = if @is_another { Set.of(@repeats.map(it => it.id)) } else { Set<Text>() }
    _ = await Server.measures.record(measure_id, date, value, note, besides) catch error {
      if error.code != "repeat" { fail error }
      ask_about(await Server.measures.repeats(measure_id, date, value))
      if @repeats.is_empty() { fail error }  // It has been withdrawn meanwhile.
      return
    }

    toasts.show("The measurement is saved.", kind: :success)
    await on.close()
  }

  <FormDialog title={@measure?.name else name} on.close={on.close()}>
    if @measure is some(measure)
        and @opened_on is some(opened_on)
        and @days_totaled is some(days_totaled) {
      // allow(unchecked-edit): this only adds a row, and its date is a suggestion.
      <form on.submit={await save(form)}>
        <div>
          <label>
            "Value"
            <span class="input">
              <input
                name="value"
                aria-label="Value"
                on.input={ask_about([])}
                autocomplete="off"
                required
                autofocus
              />
              <span class="muted unit">{measure.unit}</span>
            </span>
          </label>
        </div>
        <div>
          <label>
            "Date"
            <input
              name="date"
              aria-label="Date"
              type="date"
              value={opened_on}
              on.input={ask_about([])}
              required
            />
            <small class="hint">{phrases.hint(days_totaled)}</small>
          </label>
        </div>
        <Field label="Source or note" name="note" placeholder="Optional" autocomplete="off"/>
        if not @repeats.is_empty() {
          <p class="alert warning repeat" role="alert">{phrases.who_typed_it_in(@repeats)}</p>
          <div>
            <label>
              <input type="checkbox" checked={edit @is_another} required/>
              "Mine is another, so save it too"
            </label>
          </div>
        }
        <DialogButtons accept="Save measurement" on.cancel={on.close()}/>
      </form>
    } else {
      <span class="spinner" role="status" aria-label="Loading"></span>
    }
  </FormDialog>
}

pub view WithdrawDialog(measure_id: Int, unit: Str, entry: LogEntry, on.close) {
  <FormDialog title="Withdraw this measurement?" on.close={on.close()}>
    <form
      on.submit={
        await Server.measures.withdraw(measure_id, entry.id, form)
        await on.close()
      }
    >
      <p>
        <strong>"{phrases.amount(entry.value, unit)} on {locale.date(entry.date)}"</strong>
        " will stay in the log, but will no longer count against any limit."
      </p>
      <Field label="What was wrong with it" name="reason" autocomplete="off" required autofocus/>
      <DialogButtons accept="Withdraw it" on.cancel={on.close()}/>
    </form>
  </FormDialog>
}
