// The form in which someone votes, and a dissenter says what would change their mind.
import calls
import editing { Draft }
import ../../share/conditions { Condition }
import ../../src/measures { ListedMeasure }
import ../../src/records { Choice }
import ../../src/votes { Question }
import ./limit_field { LimitField, respell }
import ./measure_forms { NewMeasureDialog }
import ./preview { Preview }
import ./seen_measure { MeasureField, seen_measure }

// Shows the form until they've voted, and after that if they ask to change their vote.
pub view YourVote(question: Question, saved: Choice?, choices: List<ListedMeasure>) {
  var is_changing = false

  if saved is some(choice) and not @is_changing {
    <div class="card stack">
      <h3 role="status">
        if choice.stance is :against { "You voted against" } else { "You voted for" }
      </h3>
      <p class="muted">"You can change your mind until the lead closes the vote."</p>
      <button on.click={@is_changing = true}>"Change my vote"</button>
    </div>
  } else {
    <BallotForm
      question={question}
      saved={saved}
      choices={choices}
      on.close={@is_changing = false}
    />
  }
}

view BallotForm(question: Question, saved: Choice?, choices: List<ListedMeasure>, on.close) {
  live asked = calls.deciding_on(question)
  var draft = Draft.of(saved).preset((edit new) => respell(edit new.condition.threshold))
  live chosen = choices.first_where(it => @draft.condition.measure_id.value() == it.id)
  live seen = seen_measure(@chosen)  // the name and unit that a condition is cast in
  var is_adding_measure = false

  <form
    class="card"
    aria-label="Your vote"
    edits={edit @draft}
    key={question.vote}
    on.submit={
      await Server.votes.cast(@asked.seen, form, measure: @seen.to_send) catch error {
        @seen.note_refusal(error)
        fail error
      }

      await on.close()
    }
  >
    <fieldset class="stances">
      <legend>"Your vote"</legend>
      <label>
        <input
          type="radio"
          value="in_favor"
          checked={edit @draft.stance}
          on.change={@draft.condition.switch(false)}
        />
        if question.vote == 1 { "For" } else { "For keeping it" }
      </label>
      <label>
        <input type="radio" value="against" checked={edit @draft.stance}/>
        "Against"
      </label>
    </fieldset>
    <div>
      <label>"Why (optional)" <textarea rows="2" value={edit @draft.reason}></textarea></label>
    </div>
    if @draft.stance.value() is some(:against) {
      <label>
        <input type="checkbox" role="switch" checked={edit @draft.condition}/>
        "Attach a condition"
      </label>
      if @draft.condition.is_on() {
        <ConditionFields
          condition={edit @draft.condition}
          choices={choices}
          chosen={@chosen}
          seen={@seen}
          on.new_measure={@is_adding_measure = true}
        />
      } else {
        <p class="muted">"Name the measurement that should bring this back to a vote."</p>
      }
    }
    <footer>
      if saved is not none {
        <button type="button" on.click={on.close()}>"Cancel"</button>
      }
      <button class="primary">"Cast my vote"</button>
    </footer>
  </form>
  if @is_adding_measure {
    <NewMeasureDialog
      on.add={
        @draft.condition.measure_id.set(value)
        @is_adding_measure = false
      }
      on.close={@is_adding_measure = false}
    />
  }
}

view ConditionFields(
  edit condition: Draft<Condition?>,
  choices: List<ListedMeasure>,
  chosen: ListedMeasure?,
  seen: seen_measure,
  on.new_measure,
) {
  <div>
    <MeasureField id={edit @condition.measure_id} choices={choices} seen={seen}/>
    <button type="button" class="link" on.click={on.new_measure()}>"Add a new measure"</button>
  </div>
  <div class="comparison">
    <div>
      <select aria-label="Direction" value={edit @condition.direction} required>
        <option value="">"is…"</option>
        <option value="above">"is more than"</option>
        <option value="below">"is less than"</option>
      </select>
    </div>
    <LimitField limit={edit @condition.threshold} unit={chosen?.unit else ""}/>
  </div>
  <div class="comparison">
    <div>
      <select aria-label="Kind of limit" value={edit @condition.kind} required>
        <option value="single">"in any single figure"</option>
        <option value="total">"in total over"</option>
      </select>
    </div>
    if @condition.kind.total.is_on() {
      <div>
        <span class="input">
          <input
            aria-label="Days"
            inputmode="numeric"
            value={edit @condition.kind.total}
            autocomplete="off"
            required
          />
          <span class="muted unit">"days"</span>
        </span>
      </div>
    }
  </div>
  if chosen is some(measure) and @condition.kind.value() is some(kind) {
    <Preview
      measure_id={measure.id}
      kind={kind}
      direction={@condition.direction.value()}
      limit={@condition.value() else none}
    />
  }
}
