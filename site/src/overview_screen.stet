// The first screen: which decisions may be reopened, which votes are open, which limits need
// measuring and which hold.
import icons { Icon }
import time { Date }
import ../../src/limits
import ../../src/overview { InForce, OpenVote }
import ../../src/roster { Teammate }
import ../../src/votes { NamedCondition }
import ../../src/watchlists { Watch }
import ./ballots { TallyBar }
import ./gaps { gap_in }
import ./layout { Shell }
import ./limits_section { ReopenOffer }
import ./measure_forms { RecordDialog }
import ./phrases
import ./stage_badge { StageBadge }
import ./watch_card { WatchCard }
import ../../src/measures

view OverviewScreen() at "/" in Shell {
  live overview = await Server.overview.get()
  live team = await Server.roster.teammates()
  live mine_to_reopen = await Server.limits.mine_to_reopen()
  live today = await Server.measures.today()
  live reopenable =
    @overview.in_force.filter(decision => decision.watchlist.watches.any(is_crossed))
  live groups = @overview.in_force.flat_map(
    decision => decision.watchlist.watches.map(it => group_of(it, @today))
  )
  live unmeasured = @groups.count(group => group is :unmeasured)
  live holding = @groups.count(group => group is :holding)
  var recording: NamedCondition? = none

  <title>"Overview"</title>
  <header>
    <hgroup>
      <h1>"Overview"</h1><p>"What we've decided, and whether the evidence still agrees."</p>
    </hgroup>
    <a class="button" href="/propose"><Icon name={icons.plus}/>"Propose a decision"</a>
  </header>
  <dl class="stats">
    <div>
      <dt>"May be reopened"</dt>
      <dd class.danger={not @reopenable.is_empty()}>"{@reopenable.size}"</dd>
    </div>
    <div>
      <dt>"Waiting for your vote"</dt>
      <dd>"{@overview.open_votes.count(vote => not vote.has_voted)}"</dd>
    </div>
    <div><dt>"In force"</dt><dd>"{@overview.in_force.size}"</dd></div>
    <div>
      <dt>"Needs measuring"</dt>
      <dd class.warning={@unmeasured > 0}>"{@unmeasured}"</dd>
    </div>
    <div><dt>"Limits holding"</dt><dd>"{@holding}"</dd></div>
  </dl>
  if not @reopenable.is_empty() {
    <section>
      <h2>"May be reopened"</h2>
      for decision in @reopenable {
        <Reopenable
          decision={decision}
          team={@team}
          today={@today}
          mine_to_reopen={@mine_to_reopen}
          on.record={@recording = value}
        />
      }
    </section>
  }
  <section>
    <h2>"Open votes"</h2>
    if @overview.open_votes.is_empty() {
      <p class="empty">"No vote is open. Anyone on the team can propose a decision."</p>
    } else {
      <ul class="list">
        for vote in @overview.open_votes { <OpenVoteRow vote={vote}/> }
      </ul>
    }
  </section>
  if @unmeasured > 0 {
    <section>
      <h2>"Needs measuring"</h2>
      <Cards
        group={:unmeasured}
        decisions={@overview.in_force}
        today={@today}
        on.record={@recording = value}
      />
    </section>
  }
  <section>
    <h2>"Limits holding"</h2>
    if @holding == 0 {
      <p class="empty">"An accepted limit is charted here while its figures show that it holds."</p>
    }
    <Cards
      group={:holding}
      decisions={@overview.in_force}
      today={@today}
      on.record={@recording = value}
    />
  </section>
  if @recording is some(named) {
    <RecordDialog
      measure_id={named.condition.measure_id}
      name={named.measure}
      on.close={@recording = none}
    />
  }
}

fn is_crossed(watch: Watch) -> Bool { watch.crossing is not none }

type Group = crossed | unmeasured | holding

fn group_of(watch: Watch, today: Date) -> Group {
  if is_crossed(watch) { return :crossed }
  if gap_in(watch, today) is none { :holding } else { :unmeasured }
}

view Reopenable(
  decision: InForce,
  team: List<Teammate>,
  today: Date,
  mine_to_reopen: Set<Int>,
  on.record: NamedCondition,
) {
  <div class="reopenable">
    <hgroup>
      <h3><a href="/decisions/{decision.id}">{decision.title}</a></h3>
      <p>{phrases.who_may_reopen(decision.watchlist.dissenter_ids, team)}</p>
    </hgroup>
    <div class="watches">
      for watch in decision.watchlist.watches key (watch.vote, watch.dissenter_id) {
        if not is_crossed(watch) { continue }
        <WatchCard
          watch={watch}
          adopted_on={decision.watchlist.adopted_on}
          today={today}
          is_small={true}
          on.record={on.record(watch.named)}
        >
          <ReopenOffer id={decision.id} watch={watch} mine_to_reopen={mine_to_reopen}/>
        </WatchCard>
      }
    </div>
  </div>
}

view OpenVoteRow(vote: OpenVote) {
  <li class="open-vote">
    <div class="row">
      <a href="/decisions/{vote.id}">{vote.title}</a>
      if vote.stage is :new_vote { <StageBadge stage={vote.stage}/> }
    </div>
    <TallyBar tally={vote.tally}/>
    if vote.has_voted {
      <span class="status success">"You voted"</span>
    } else {
      <a class="button small" href="/decisions/{vote.id}" aria-label="Vote on {vote.title}">
        "Vote"
      </a>
    }
  </li>
}

view Cards(group: Group, decisions: List<InForce>, today: Date, on.record: NamedCondition) {
  <div class="watches {group.name}">
    for decision in decisions {
      for watch in decision.watchlist.watches key (watch.vote, watch.dissenter_id) {
        if group_of(watch, today) != group { continue }
        <WatchCard
          watch={watch}
          adopted_on={decision.watchlist.adopted_on}
          today={today}
          is_small={true}
          on.record={on.record(watch.named)}
        >
          view above() {
            <a class="decision" href="/decisions/{decision.id}">{decision.title}</a>
          }
        </WatchCard>
      }
    }
  </div>
}
