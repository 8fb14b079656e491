// How a question's margin would narrow as the days go by, and where it would be narrow enough.
import ../rules/inquiry { Inquiry }
import ../rules/pace { Pace }

const left = 34.0
const right = 350.0
const top = 22.0
const bottom = 140.0
const curve_steps = 40

pub view ForecastChart(inquiry: Inquiry, pace: Pace, days: Size) {
  live last_day = days + days / 3 + 1
  live needed = F64(inquiry.margin_needed())
  live curve = List.filled_by(curve_steps + 1, step => {
    day = Size(@last_day * step / curve_steps)
    (day, 100.0 * inquiry.margin_after(day, pace))
  })

  live widest = @curve.map(point => point.1).max() else @needed

  fn x(day: Int) -> F64 {
    (left + (right - left) * F64(day) / F64(@last_day)).round_to(1)
  }

  fn y(points: F64) -> F64 { (bottom - (bottom - top) * points / @widest).round_to(1) }

  live line = @curve.map(((day, points)) => "{x(day)},{y(points)}").join(" ")

  <svg
    viewBox="0 0 360 162"
    role="img"
    aria-label="The margin narrows from {inquiry.margin()} points to {inquiry.margin_needed()} in {days} days"
  >
    <polygon points="{left},{bottom} {@line} {right},{bottom}"/>
    <polyline points={@line}/>
    <path class="guide" d="M {left} {y(@needed)} H {x(days)} V {bottom}"/>
    <circle cx={x(days)} cy={y(@needed)} r="5"/>
    <text x={left} y="11">"Margin of error now: ± {inquiry.margin()}"</text>
    <text class="strong" x={left - 5.0} y={y(@needed) + 4.0} text-anchor="end">
      "± {inquiry.margin_needed()}"
    </text>
    <text x={left} y="157">"Today"</text>
    <text class="strong" x={x(days)} y="157" text-anchor="middle">
      {days.with_noun("day", "days")}
    </text>
  </svg>
}
