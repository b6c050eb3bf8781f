// The field for a condition's limit. Left to itself, a draft would show a limit of 5 as 5.000,
// which a Dane reads as five thousand. So any limit that its dissenter hasn't just typed is
// respelled.
import editing { Draft }
import ../../share/values { Value, written }

// A form calls this in its draft's preset, so that the limit that it opens with isn't taken for an
// edit. `LimitField` calls it for any that comes later.
pub fn respell(edit limit: Draft<Value>) {
  value = limit.value() else return
  if limit.text() != written(value) { editing.enter(edit limit, written(value)) }
}

pub view LimitField(edit limit: Draft<Value>, unit: Str) {
  var typed = ""

  // The saved limit can change meanwhile, as from another tab, and "Use theirs" puts that here.
  task respell_unless_typed {
    restart on @limit

    if @limit.text() != @typed { respell(edit @limit) }
  }

  <div>
    <span class="input">
      <input
        aria-label="Limit"
        value={edit @limit}
        on.input={@typed = @limit.text()}
        autocomplete="off"
        required
      />
      <span class="muted unit">{unit}</span>
    </span>
    // At the field, the message about such a change would quote 8 as "8.000". Here it quotes
    // nothing. One about a bad entry has to go to the field itself.
    if @limit.value() is not none { <span form-part={edit @limit}></span> }
  </div>
}
