// Whether a limit needs measuring. The page works this out, since a query that knew today's date
// would be run again every two seconds.
import time { Date }
import ../../share/conditions { Condition }
import ../../share/points { Point }
import ../../src/watchlists { Watch }

const days_until_stale = 14

// Why an uncrossed limit needs measuring, if it does. `latest` is none if no figure counts yet.
pub fn gap_after(limit: Condition, latest: Point?, today: Date) -> Text? {
  point = latest else return "no figure counts yet"
  if time.days_between(point.date, today) > days_until_stale {
    return "its latest figure is more than {days_until_stale} days old"
  }

  if limit.direction is :below and not point.is_complete() {
    return "its latest total is incomplete"
  }

  none
}

pub fn gap_in(watch: Watch, today: Date) -> Text? {
  if watch.crossing is none { gap_after(watch.named.condition, watch.latest, today) } else { none }
}
