// The lead's buttons and dialogs for closing a vote.
import calls
import icons { Icon }
import ../../src/votes { Question, ShownVote, Standing }
import ./form_dialog { DialogButtons, FormDialog }
import ./phrases

type Closing = adopting | dropping

pub view ClosingCard(question: Question, vote: ShownVote, is_waiting: Bool) {
  live is_kept = vote.number > 1 and vote.tally.is_carried()
  var closing: Closing? = none

  <div class="card stack">
    <h3>"Close the vote"</h3>
    if is_waiting {
      <p class="muted">"It can't be closed until its wait is over."</p>
    }
    if not vote.tally.is_carried() {
      <p class="muted">"It takes more votes for than against to adopt this."</p>
    }
    if @is_kept {
      <p class="muted">"This can't be overturned while more are for it than against."</p>
    }
    <div class="row">
      <button disabled={is_waiting or not vote.tally.is_carried()} on.click={@closing = :adopting}>
        <Icon name={icons.check}/>if question.vote == 1 { "Adopt" } else { "Adopt again" }
      </button>
      <button disabled={is_waiting or @is_kept} on.click={@closing = :dropping}>
        <Icon name={icons.x}/>if question.vote == 1 { "Turn down" } else { "Overturn" }
      </button>
    </div>
  </div>
  match @closing {
    some(:adopting) => <AdoptDialog question={question} vote={vote} on.close={@closing = none}/>
    some(:dropping) => <DropDialog question={question} vote={vote} on.close={@closing = none}/>
    none => {}
  }
}

// Each dialog shows how the vote stands, so only a ballot that changes after it opens stops the
// lead. Once the vote is closed its card is no longer drawn, which takes the dialog away too.
view AdoptDialog(question: Question, vote: ShownVote, on.close) {
  live shown = calls.deciding_on(Standing { question, ballots: vote.ballots })

  <FormDialog title="Adopt this decision" on.close={on.close()}>
    <form on.submit={await Server.votes.adopt(@shown.seen, form)}>
      <p>"The vote stands at {phrases.tally(vote.tally)}."</p>
      <fieldset name="accepted" class="stack">
        <legend>"Conditions to accept"</legend>
        for ballot in vote.ballots {
          named = ballot.named else continue
          <label>
            <input type="checkbox" name="accepted" value={ballot.voter_id} checked/>
            "{ballot.voter}: {phrases.condition(named)}"
          </label>
        }
        if vote.ballots.all(ballot => ballot.named is none) {
          <p class="muted">"Nobody has attached one in this vote."</p>
        }
      </fieldset>
      <p class="alert warning">
        <Icon name={icons.lock}/>
        <span>
          "Nobody can move or remove a limit once it's accepted, not even you."
          if vote.number > 1 { " Those from earlier votes still stand." }
        </span>
      </p>
      <NoteField/>
      <DialogButtons accept="Adopt and lock the limits" on.cancel={on.close()}/>
    </form>
  </FormDialog>
}

view DropDialog(question: Question, vote: ShownVote, on.close) {
  live shown = calls.deciding_on(Standing { question, ballots: vote.ballots })

  title = if vote.number == 1 { "Turn this proposal down" } else { "Overturn this decision" }

  <FormDialog title={title} on.close={on.close()}>
    <form on.submit={await Server.votes.drop_decision(@shown.seen, form)}>
      <p>
        "The vote stands at {phrases.tally(vote.tally)}. "
        "This is final, though anyone can make a new proposal."
      </p>
      <NoteField/>
      <DialogButtons accept="Close it for good" on.cancel={on.close()}/>
    </form>
  </FormDialog>
}

view NoteField() {
  <div>
    <label>"Note for the record (optional)" <textarea name="note" rows="2"></textarea></label>
  </div>
}
