// A measure's figures or totals over time, against a limit if there is one.
import locale
import time { Date }
import ../../share/conditions { Condition, Direction, Finding }
import ../../share/points { Point }
import ../../share/values { written }
import ./axes { DateAxis, ValueAxis }
import ./phrases

// Without `adopted_on` the limit is only proposed, so no dot is marked as crossing it. Its
// `direction` may be chosen before the rest of it.
pub view Chart(
  points: List<Point>,
  unit: Str,
  limit: Condition? = none,
  adopted_on: Date? = none,
  direction: Direction? = none,
  is_small: Bool = false,
) {
  live values =
    ValueAxis.around(points.map(it => it.value) + [limit?.threshold].filter_map(it => it))
  live dates = DateAxis.over(points.map(it => it.date) + [adopted_on].filter_map(it => it))
  live label_width = @values.ticks().map(tick => written(tick).size).max() else 1

  if @dates is some(dates) {
    <div class="chart" class.is-small={is_small} style.padding-left="{@label_width + 1}ch">
      <svg role="img" aria-label="Chart of {counted(points)}">
        <Grid values={@values} dates={dates}/>
        if limit is some(condition) {
          <Zone limit={condition} adopted_on={adopted_on} values={@values} dates={dates}/>
        }
        <svg viewBox="0 0 100 100" preserveAspectRatio="none">
          <polyline
            points={points.map(it => "{dates.x(it.date)},{@values.y(it.value)}").join(" ")}
          />
          for layer in Layer.all {
            shown = points.filter(it => layer.has(finding_of(it, limit, adopted_on, direction)))
            <path class="dots {layer.name}" d={dots_at(shown, @values, dates)}/>
          }
        </svg>
        if limit is some(condition) {
          <LimitLine limit={condition} adopted_on={adopted_on} values={@values} dates={dates}/>
        }
        // These aren't painted. Each is where the pointer finds a dot's tooltip.
        for point in points {
          finding = finding_of(point, limit, adopted_on, direction)
          <circle
            class={finding.name}
            cx="{dates.x(point.date).to_fixed(2)}%"
            cy="{@values.y(point.value).to_fixed(2)}%"
            r={if finding is :crossed { "6" } else { "4" }}
            data-tip="{phrases.in_detail(point, unit)}{remark(finding)}"
          />
        }
      </svg>
    </div>
    for finding in Finding.all {
      words = why_hollow(finding) else continue
      if points.any(point => finding_of(point, limit, adopted_on, direction) == finding) {
        <p class="muted hollow-note">{words}</p>
      }
    }
  }
}

// The dots are painted a layer at a time, in this order, since a year's lie less than a pixel
// apart. Hollow ones then merge into one hollow run, and nothing hides a crossing.
type Layer = rims | hollows | solids | crossings

table Layer.has(self, finding: Finding) -> Bool {
  :rims or :hollows | :too_early or :incomplete => true
  :solids           | :within or :at_limit      => true
  :crossings        | :crossed                  => true
  _                 | _                         => false
}

// A dot is a line of next to no length, whose round ends stay round however the chart is stretched.
fn dots_at(points: [Point], values: ValueAxis, dates: DateAxis) -> Text {
  points
    .map(it => "M{dates.x(it.date).to_fixed(2)} {values.y(it.value).to_fixed(2)}h0.001")
    .join("")
}

fn counted(points: [Point]) -> Text {
  if points.first()?.period is not none { return points.size.with_noun("total", "totals") }
  points.size.with_noun("measurement", "measurements")
}

fn finding_of(
  point: Point,
  limit: Condition?,
  adopted_on: Date?,
  direction: Direction?,
) -> Finding {
  if limit is some(condition) and adopted_on is some(day) { return condition.judge(day, point) }
  if direction == :below and not point.is_complete() { :incomplete } else { :within }
}

table remark(finding: Finding) -> Str {
  :too_early  => ", too early to count"
  :incomplete => ", too few to judge"
  :within     => ""
  :at_limit   => ", at the limit"
  :crossed    => ", past the limit"
}

table why_hollow(finding: Finding) -> Str? {
  :too_early  => "Hollow dots are from the day of adoption or earlier, and don't count."
  :incomplete => "Hollow dots are totals with days missing, and don't count."
  else        => none
}

view Grid(values: ValueAxis, dates: DateAxis) {
  for i, tick in values.ticks() key i {
    y = values.y(tick)
    <line class="grid" x1="0" x2="100%" y1="{y}%" y2="{y}%"/>
    <text class="value-tick" x="-6" y="{y}%" dy="0.35em" text-anchor="end">{written(tick)}</text>
  }
  for i, date in dates.ticks() key i {
    <text class="date-tick" x="{dates.x(date)}%" y="100%" dy="1.5em" text-anchor="middle">
      {locale.date(date, if dates.days > 300 { :short } else { :month_and_day })}
    </text>
  }
}

// A limit begins where the day of adoption ends.
fn start_of_limit(adopted_on: Date?, dates: DateAxis) -> F64 {
  adopted_on.map(day => dates.x_at_end_of(day)) else 0.0
}

// The shaded corner is where a measurement has to land to reopen the decision.
view Zone(limit: Condition, adopted_on: Date?, values: ValueAxis, dates: DateAxis) {
  (x, y) = (start_of_limit(adopted_on, dates), values.y(limit.threshold))
  is_upper = limit.direction is :above

  <rect
    class="zone"
    x="{x.to_fixed(2)}%"
    width="{(100.0 - x).to_fixed(2)}%"
    y="{(if is_upper { 0.0 } else { y }).to_fixed(2)}%"
    height="{(if is_upper { y } else { 100.0 - y }).to_fixed(2)}%"
  />
  if adopted_on is not none {
    <line class="adoption" x1="{x}%" x2="{x}%" y1="0" y2="100%"/>
    <text x="{x}%" y="0" dy="-0.6em" text-anchor="middle">"Adopted"</text>
  }
}

// This goes over the dots, since a run of them can lie all along it.
view LimitLine(limit: Condition, adopted_on: Date?, values: ValueAxis, dates: DateAxis) {
  (x, y) = (start_of_limit(adopted_on, dates), values.y(limit.threshold))

  <line class="limit" x1="{x}%" x2="100%" y1="{y.to_fixed(2)}%" y2="{y.to_fixed(2)}%"/>
  <text class="limit-label" x="100%" dx="6" y="{y}%" dy="0.35em">"Limit"</text>
}
