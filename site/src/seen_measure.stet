// A lead can correct a measure while a dissenter is writing a condition on it, and their 100 MWh
// mustn't then be cast as 100 kWh. This file has all that the page does about that.
//
// 1. `seen_measure` notes a measure's name and unit as it's chosen, and keeps them through any
//    correction. The form sends them with the ballot.
// 2. If they're no longer the saved ones, the server refuses the ballot and asks the dissenter to
//    look again. Only then is the new wording noted, so their next press works.
// 3. Back or a reload loses that note, but the page puts each field's value back. So `MeasureField`
//    has the noted wording in its value. If that has since been corrected, no option fits, and the
//    condition is entered afresh.
//
// src/wordings.tests tries all three.
import calls { CallError, Seen }
import editing { Draft }
import ../../share/conditions { measure_has_changed }
import ../../src/measures { ListedMeasure }
import ../../src/records { Measure }

data Noted { id: Int, wording: Measure }

fn note_of(listed: ListedMeasure) -> Noted {
  Noted { id: listed.id, wording: Measure { name: listed.name, unit: listed.unit } }
}

// `chosen` is the condition's measure as the screen now has it. `calls.deciding_on` wouldn't do,
// since it misses a correction that comes with the answer to a save.
pub helper seen_measure(chosen: ListedMeasure?) {
  var noted: Noted? = none
  var is_told = false

  // allow(unchecked-edit): a refresh alone doesn't change what's noted.
  pub live to_send = Seen.of(@noted?.wording)

  // On a slow network, they may be told of a correction before their screen has it.
  task note_what_is_seen {
    restart on chosen, @is_told

    shown = chosen.map(note_of) else return
    if shown.id != @noted?.id or (@is_told and shown != @noted) {
      @noted = shown
      @is_told = false
    }
  }

  // This goes by the words, since a changed proposal or ballot is refused with the same code.
  pub fn note_refusal(error: CallError) { @is_told = error.message == measure_has_changed }

  // A measure's value in the select. The name's size says where it ends and the unit begins.
  pub fn option_for(measure: ListedMeasure) -> Text {
    seen = if @noted is some(it) and it.id == measure.id { it } else { note_of(measure) }
    "{seen.id} {seen.wording.name.size} {seen.wording.name} {seen.wording.unit}"
  }
}

// The draft has only a measure's number. So the select is tied to `option`, and two tasks keep that
// and the draft in step.
pub view MeasureField(edit id: Draft<Int>, choices: List<ListedMeasure>, seen: seen_measure) {
  live drafted =
    choices.first_where(it => @id.value() == it.id).map(it => seen.option_for(it)) else ""
  var option = @drafted

  task show_draft {
    restart on @drafted

    @option = @drafted
  }

  // The page wouldn't put back a value whose own handler edits the draft.
  task edit_draft {
    restart on @option

    if @option != @drafted { editing.enter(edit @id, @option.cut(' ').0) }
  }

  <label>
    "Vote again if"
    <select value={edit @option} form-part={edit @id} required>
      <option value="">"Choose a measure"</option>
      for measure in choices {
        <option value={seen.option_for(measure)}>{measure.name}</option>
      }
    </select>
  </label>
}
