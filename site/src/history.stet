// The record of a decision's closed votes.
import locale
import ../../src/votes { ShownVerdict, ShownVote }
import ./ballots { Ballots }

pub view History(votes: List<ShownVote>) {
  <section>
    <h2>"On the record"</h2>
    for vote in votes {
      verdict = vote.verdict else continue
      <article class="closed-vote" aria-label="Vote {vote.number}">
        <div class="stack">
          <hgroup>
            <h3>"{outcome(vote.number, verdict)} by {verdict.lead}"</h3>
            <p>"Vote {vote.number}, closed on {locale.date(verdict.day)}"</p>
          </hgroup>
          if not verdict.note.is_blank() { <p class="written">{verdict.note}</p> }
        </div>
        <div class="stack"><Ballots vote={vote}/></div>
      </article>
    }
  </section>
}

fn outcome(number: Int, verdict: ShownVerdict) -> Str {
  match (verdict.is_adopted, number) {
    (true, 1) => "Adopted"
    (true, _) => "Adopted again"
    (false, 1) => "Turned down"
    (false, _) => "Overturned"
  }
}
