// Whether a limit needs measuring. The page works this out, since a query that knew today's date
// would be run again every two seconds.
import time { Date }
import ../../share/points { Point }
import ../../src/limits { Watch }

const days_until_stale = 14

// Why an uncrossed limit needs measuring, if it does. `latest` is none if no figure counts yet.
pub fn gap_after(latest: Point?, today: Date) -> Text? {
  point = latest else return "no figure counts yet"
  if time.days_between(point.date, today) > days_until_stale {
    return "its latest figure is more than {days_until_stale} days old"
  }

  none
}

pub fn gap_in(watch: Watch, today: Date) -> Text? {
  if watch.crossing is none { gap_after(watch.latest, today) } else { none }
}
