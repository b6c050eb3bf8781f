// The small chart under a ballot's condition.
import time { Date }
import ../../share/conditions { Condition, Direction, Kind }
import ../../share/points { Point }
import ../../share/totals { totals_of }
import ../../src/measures
import ./chart { Chart }

// Recent figures or totals help a dissenter to choose a limit that means something.
pub view Preview(measure_id: Int, kind: Kind, direction: Direction?, limit: Condition?) {
  live measure = Server.measures.one(measure_id)

  if @measure is some(measure) {
    <Chart
      points={recent(measure.points, kind)}
      unit={measure.unit}
      limit={limit}
      direction={direction}
      is_small={true}
    />
  }
}

// The preview has no adoption to cut a period short.
const long_ago = Date.of(0, 1, 1) else panic("that's a date")

fn recent(figures: [Point], kind: Kind) -> List<Point> {
  points = match kind {
    :single => copy figures
    :total(days) => totals_of(figures, days, after: long_ago)
  }

  copy points[max(0, points.size - 12)..]
}
