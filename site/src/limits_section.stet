// A decision's accepted limits, and the dialog that reopens it.
import icons { Icon }
import locale
import router
import time { Date }
import ../../share/offers { offer }
import ../../share/points { Point }
import ../../src/limits
import ../../src/records { Grounds }
import ../../src/votes { NamedCondition }
import ../../src/watchlists { Watch, Watchlist }
import ./form_dialog { DialogButtons, FormDialog }
import ./phrases
import ./watch_card { WatchCard }

pub view LimitsSection(
  id: Int,
  watchlist: Watchlist,
  today: Date,
  mine_to_reopen: Set<Int>,
  on.record: NamedCondition,
) {
  <section>
    <hgroup>
      <h2>"What would change our minds"</h2>
      <p>"Measurements count if they're dated after {locale.date(watchlist.adopted_on)}."</p>
    </hgroup>
    if watchlist.watches.is_empty() {
      <p class="empty">"No limit was accepted, so this decision can't be reopened."</p>
    }
    <div class="watches">
      for watch in watchlist.watches key (watch.vote, watch.dissenter_id) {
        <WatchCard
          watch={watch}
          adopted_on={watchlist.adopted_on}
          today={today}
          on.record={on.record(watch.named)}
        >
          <ReopenOffer id={id} watch={watch} mine_to_reopen={mine_to_reopen}/>
        </WatchCard>
      }
    </div>
  </section>
}

pub view ReopenOffer(id: Int, watch: Watch, mine_to_reopen: Set<Int>) {
  if offer(id, watch.grounds, mine_to_reopen) is some(grounds)
      and watch.crossing is some(crossing) {
    <ReopenButton id={id} watch={watch} crossing={crossing} grounds={grounds}/>
  }
}

// Once the decision is reopened, by anyone, this is no longer drawn and its dialog goes too.
view ReopenButton(id: Int, watch: Watch, crossing: Point, grounds: Grounds) {
  var is_asking = false

  <button class="primary small" on.click={@is_asking = true}>
    <Icon name={icons.rotate_ccw}/>"Reopen"
  </button>
  if @is_asking {
    <FormDialog title="Reopen this decision" on.close={@is_asking = false}>
      <form
        on.submit={
          await Server.limits.reopen(id, grounds, form)
          router.push("/decisions/{id}")
        }
      >
        <p>{phrases.crossing(watch.named, crossing)}</p>
        <p class="muted">
          "Everyone votes afresh. The decision stands until the lead closes the new vote."
        </p>
        <div>
          <label>"Message to the team (optional)" <textarea name="note" rows="2"></textarea></label>
        </div>
        <DialogButtons accept="Start a new vote" on.cancel={@is_asking = false}/>
      </form>
    </FormDialog>
  }
}
