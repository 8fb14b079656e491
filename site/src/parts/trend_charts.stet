// A small chart for each activity, with its share and margin in each month. A line would suggest a
// trend, so one is only drawn where the change from the month before is real.
import locale
import ../rules/trend { Point, Trend }
import ./activity_label { ActivityLabel, tint_of }

const width = 240.0
const plot_top = 16.0
const baseline = 104.0

pub view TrendCharts(trends: [Trend]) {
  live ceiling =
    trends.flat_map(trend => trend.points.map(point => point.percent + point.margin)).max() else 100

  <div class="trends">
    for trend in trends key trend.activity.id {
      <figure class="tint-{tint_of(trend.activity.id)}">
        <figcaption><ActivityLabel activity={trend.activity}/></figcaption>
        <TrendChart points={trend.points} ceiling={min(@ceiling, 100)}/>
      </figure>
    }
  </div>
}

view TrendChart(points: [Point], ceiling: Int) {
  fn x(index: Int) -> F64 { (width * (F64(index) + 0.5) / F64(points.size)).round_to(1) }

  fn y(percent: Int) -> F64 {
    (baseline - (baseline - plot_top) * F64(percent.clamp(0, ceiling)) / F64(ceiling)).round_to(1)
  }

  <svg viewBox="0 0 {width} 122" role="img" aria-label={points.map(describe).join(", ")}>
    <line class="axis" x1="0" x2={width} y1={baseline} y2={baseline}/>
    for index, point in points key point.month {
      (top, bottom) = (y(point.percent + point.margin), y(point.percent - point.margin))
      <rect x={x(index) - 6.0} y={top} width="12" height={(bottom - top).round_to(1)} rx="3"/>
      if point.is_real_change {
        <line
          class="step"
          x1={x(index - 1)}
          y1={y(points[index - 1].percent)}
          x2={x(index)}
          y2={y(point.percent)}
        />
      }
      <circle cx={x(index)} cy={y(point.percent)} r="4.5"/>
      <text class="value" x={x(index)} y={top - 4.0}>"{point.percent}%"</text>
      <text x={x(index)} y="118">{locale.date(point.month.first_day(), :short_month)}</text>
    }
  </svg>
}

fn describe(point: Point) -> Text {
  "{locale.date(point.month.first_day(), :month)} {point.percent}% ± {point.margin}"
}
