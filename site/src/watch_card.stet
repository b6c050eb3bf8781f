// One accepted limit: what it is, how the measurements compare with it, and its chart.
import icons { Icon }
import locale
import time { Date }
import ../../src/watchlists { Watch }
import ./chart { Chart }
import ./gaps { gap_in }
import ./phrases

// `above` is drawn at the top, and `children` beside the button that records a measurement. The
// screen draws that button's dialog, since what a teammate does can take this card away.
pub view WatchCard(
  watch: Watch,
  adopted_on: Date,
  today: Date,
  is_small: Bool = false,
  on.record,
  above: view(),
  children: view(),
) {
  live named = watch.named

  <article class="card watch" class.is-crossed={watch.crossing is not none}>
    above()
    <hgroup>
      <h3><a href="/measures/{@named.condition.measure_id}">{@named.measure}</a></h3>
      <p><Icon name={icons.lock}/>"{watch.dissenter}'s condition: {phrases.limit(@named)}"</p>
    </hgroup>
    <Chart
      points={watch.points}
      unit={@named.unit}
      limit={@named.condition}
      adopted_on={adopted_on}
      is_small={is_small}
    />
    <div class="row">
      <Summary watch={watch} adopted_on={adopted_on} today={today}/>
      <button class="small" aria-label="Record {@named.measure}" on.click={on.record()}>
        "Record"
      </button>
      children()
    </div>
  </article>
}

view Summary(watch: Watch, adopted_on: Date, today: Date) {
  unit = watch.named.unit

  <div class="summary">
    if watch.crossing is some(crossing) {
      <p class="status danger">"Crossed: {phrases.measurement(crossing, unit)}"</p>
      if watch.latest is some(latest) and latest != crossing {
        <p class="muted">"Latest: {phrases.in_detail(latest, unit)}"</p>
      }
    } else if gap_in(watch, today) is some(reason) {
      <p class="status warning">"Needs measuring: {reason}"</p>
      <p class="muted">
        match watch.latest {
          some(latest) => "Latest: {phrases.in_detail(latest, unit)}"
          none => "Nothing measured after {locale.date(adopted_on)}"
        }
      </p>
    } else if watch.latest is some(latest) {
      if latest.value == watch.named.condition.threshold {
        <p class="status warning">"At the limit: {phrases.in_detail(latest, unit)}"</p>
      } else {
        <p class="status success">"Holding: {phrases.in_detail(latest, unit)}"</p>
      }
    }
  </div>
}
