// How a vote stands, and what each person said.
import avatar { Avatar }
import icons { Icon }
import locale
import ../../share/tally { Tally }
import ../../src/votes { ShownBallot, ShownReopening, ShownVote }
import ./phrases

pub view TallyBar(tally: Tally) {
  <div class="tally">
    <span class="number">{phrases.tally(tally)}</span>
    <div class="bar" aria-hidden="true">
      if tally.in_favor > 0 {
        <span class="in-favor" style.flex-grow="{tally.in_favor}"></span>
      }
      if tally.against > 0 {
        <span class="against" style.flex-grow="{tally.against}"></span>
      }
    </div>
  </div>
}

// Who called a new vote, and on what evidence.
view ReopeningNote(reopening: ShownReopening) {
  <div class="reopening">
    <strong>"Reopened by {reopening.reopener} on {locale.date(reopening.day)}"</strong>
    <p>
      {phrases.crossing(reopening.limit, reopening.evidence)}
      if reopening.is_withdrawn { <em>" That measurement has since been withdrawn."</em> }
    </p>
    if not reopening.note.is_blank() { <p class="written">"“{reopening.note}”"</p> }
  </div>
}

pub view Ballots(vote: ShownVote) {
  if vote.reopening is some(reopening) { <ReopeningNote reopening={reopening}/> }
  <TallyBar tally={vote.tally}/>
  if not vote.ballots.is_empty() {
    <ul class="ballots">
      for ballot in vote.ballots {
        <BallotRow ballot={ballot} is_adopted={vote.verdict?.is_adopted == true}/>
      }
    </ul>
  }
}

view BallotRow(ballot: ShownBallot, is_adopted: Bool) {
  <li>
    <Avatar name={ballot.voter}/>
    <div>
      <p class="row">
        <strong>{ballot.voter}</strong>
        match ballot.stance {
          :in_favor => <span class="badge primary">"For"</span>
          :against => <span class="badge warning">"Against"</span>
        }
      </p>
      if not ballot.reason.is_blank() { <p class="written">{ballot.reason}</p> }
      if ballot.named is some(named) {
        <p class="condition">
          <Icon name={icons.flag}/>
          <span>
            "{named.measure}: " <strong>{phrases.limit(named)}</strong>
          </span>
          if ballot.is_accepted {
            <span class="badge success">"Accepted"</span>
          } else if is_adopted {
            <span class="badge">"Not accepted"</span>
          }
        </p>
      }
    </div>
  </li>
}
