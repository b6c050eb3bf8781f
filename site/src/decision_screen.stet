// One decision: its proposal, its limits and its votes.
import editing { Draft }
import icons { Icon }
import locale
import ../../src/decisions { DecisionPage }
import ../../src/limits
import ../../src/measures { ListedMeasure }
import ../../src/roster { Teammate }
import ../../src/votes { NamedCondition, Question, ShownVote, ShownWait }
import ./ballot_form { YourVote }
import ./ballots { Ballots }
import ./closing { ClosingCard }
import ./form_dialog { DialogButtons, FormDialog }
import ./history { History }
import ./layout { Shell }
import ./limits_section { LimitsSection }
import ./measure_forms { RecordDialog }
import ./phrases
import ./propose_screen { ProposalFields }
import ./stage_badge { StageBadge }

view DecisionScreen(id: Int) at "/decisions/{id}" in Shell {
  live page = await Server.decisions.one(id)
  live all_measures = await Server.measures.list()
  live team = await Server.roster.teammates()
  live waiting = await Server.votes.waiting(id)
  live mine_to_reopen = await Server.limits.mine_to_reopen()
  live today = await Server.measures.today()
  var recording: NamedCondition? = none

  <title>{@page.question.proposal.title}</title>
  <Heading page={@page}/>
  if @page.stage is :reopenable and @page.watchlist is some(watchlist) {
    <p class="alert danger" role="status">
      <Icon name={icons.triangle_alert}/>
      "A limit has been crossed. {phrases.who_may_reopen(watchlist.dissenter_ids, @team)}"
    </p>
  }
  if @page.votes.first_where(vote => vote.verdict is none) is some(vote) {
    <OpenVote
      page={@page}
      vote={vote}
      waiting={@waiting}
      team={@team}
      choices={@all_measures}
      key={vote.number}
    />
  }
  if @page.watchlist is some(watchlist) {
    <LimitsSection
      id={id}
      watchlist={watchlist}
      today={@today}
      mine_to_reopen={@mine_to_reopen}
      on.record={@recording = value}
    />
  }
  if @page.votes.any(vote => vote.verdict is not none) { <History votes={@page.votes}/> }
  if @recording is some(named) {
    <RecordDialog
      measure_id={named.condition.measure_id}
      name={named.measure}
      on.close={@recording = none}
    />
  }
}

view Heading(page: DecisionPage) {
  live proposal = page.question.proposal
  var is_rewording = false

  <header>
    <hgroup>
      <h1>{@proposal.title}</h1>
      <p class="row">
        <StageBadge stage={page.stage}/>
        "Decision {page.question.id}, proposed by {page.author} on {locale.date(page.proposed_on)}"
      </p>
    </hgroup>
    if page.may_reword {
      <button on.click={@is_rewording = true}><Icon name={icons.pencil}/>"Reword"</button>
    }
  </header>
  if not @proposal.background.is_blank() {
    <p class="written background">{@proposal.background}</p>
  }
  if @is_rewording {
    <RewordDialog question={page.question} on.close={@is_rewording = false}/>
  }
}

view RewordDialog(question: Question, on.close) {
  var draft = Draft.of(question.proposal)

  <FormDialog title="Reword the proposal" on.close={on.close()}>
    <form
      edits={edit @draft}
      key={question.id}
      on.submit={
        await Server.decisions.reword(question.id, form)
        await on.close()
      }
    >
      <ProposalFields proposal={edit @draft}/>
      <DialogButtons accept="Save" on.cancel={on.close()}/>
    </form>
  </FormDialog>
}

view OpenVote(
  page: DecisionPage,
  vote: ShownVote,
  waiting: ShownWait?,
  team: List<Teammate>,
  choices: List<ListedMeasure>,
) {
  <section class="open-vote">
    <div class="stack">
      <h2>
        if vote.number == 1 { "Should we adopt this?" } else { "Should we keep this decision?" }
      </h2>
      <Ballots vote={vote}/>
      if waiting is some(it) {
        <p class="alert warning waiting" role="status">
          <Icon name={icons.hourglass}/>{phrases.waiting(it)}
        </p>
      }
      <p class="muted missing">
        {phrases.who_is_missing(vote, team, is_waiting: waiting is not none)}
      </p>
    </div>
    <div class="stack">
      <YourVote question={page.question} saved={page.my_choice} choices={choices}/>
      if page.may_close {
        <ClosingCard question={page.question} vote={vote} is_waiting={waiting is not none}/>
      }
    </div>
  </section>
}
