// The form that puts a proposal to the team.
import editing { Draft }
import router
import ../../src/decisions
import ../../src/records { Proposal }
import ./layout { Field, Shell }

view ProposeScreen() at "/propose" in Shell {
  var draft = Draft<Proposal>.blank()

  <title>"Propose a decision"</title>
  <hgroup>
    <h1>"Propose a decision"</h1>
    <p>"The vote opens at once. Those who vote against can say what would change their minds."</p>
  </hgroup>
  <form
    class="card long-form"
    edits={edit @draft}
    key={1}
    on.submit={
      id = await Server.decisions.propose(form)
      form.reset()
      router.push("/decisions/{id}")
    }
  >
    <ProposalFields proposal={edit @draft}/>
    <footer><button class="primary">"Open the vote"</button></footer>
  </form>
}

pub view ProposalFields(edit proposal: Draft<Proposal>) {
  <Field
    label="Proposal"
    value={edit @proposal.title}
    placeholder="Raise the cut-out wind speed to 28 m/s on row C"
    required
    autofocus
  />
  <div>
    <label>
      "Background"
      <textarea
        value={edit @proposal.background}
        placeholder="Why now, what we expect to gain, and what we don't know yet"
      ></textarea>
    </label>
  </div>
}
