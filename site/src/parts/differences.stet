// How a comparison of two months is drawn, for one person or for the team.
import fields
import icons { Icon }
import locale
import time { YearMonth }
import extra/data_table
import ../rules/activities { Activity }
import ../rules/gap { Gap, Verdict }
import ./activity_label { ActivityLabel, tint_of }
import ./interval { Interval, IntervalKey, Scale }
import ./wording { month_text, points_text, signed }

pub data Difference { activity: Activity, before: Int, after: Int, gap: Gap }

data Row { position: Size, name: Text, before: Int, after: Int, points: Int }
Row is fields.Fields

table verdict_text(verdict: Verdict) -> Str {
  :higher          => "Real rise"
  :lower           => "Real fall"
  :hangs_on_missed => "Misses could explain it"
  :within_margin   => "Within the margin"
}

pub view Findings(
  found: [Difference],
  earlier: YearMonth,
  later: YearMonth,
  is_unfinished: Bool = false,
) {
  live real = found.filter(change => change.gap.verdict().is_real())
  live count = if @real.is_empty() {
    "No change to report"
  } else {
    @real.size.with_noun("real change", "real changes")
  }

  <h2 class="finding">
    "{@count} from {month_text(earlier)} to {month_text(later)}"
    if is_unfinished { " so far" }
  </h2>
  if @real.is_empty() {
    <p class="muted">
      "That doesn't mean that nothing changed. It means that chance or missed prompts could explain every difference."
    </p>
  } else {
    <ul class="news">
      for change in @real key change.activity.id {
        is_rise = change.gap.points > 0
        <li class="tint-{tint_of(change.activity.id)}">
          <Icon name={if is_rise { icons.trending_up } else { icons.trending_down }}/>
          <p>
            <strong>
              "{change.activity.name} {if is_rise { "rose" } else { "fell" }} by {points_text(change.gap.points)}"
            </strong>
            " give or take {change.gap.margin}, from {change.before}% to {change.after}%"
          </p>
        </li>
      }
    </ul>
  }
}

pub view ChangeTable(found: [Difference], earlier: YearMonth, later: YearMonth) {
  live rows = List.filled_by(found.size, position => row_of(position, found[position]))
  live reach =
    found.map(change => max(change.gap.most, -change.gap.least) + change.gap.margin).max() else 0
  live scale = Scale.covering(-min(@reach, 100), min(@reach, 100))
  live columns = [
    data_table.column("name", "Activity", width: 160, cell_class: "card-top"),
    data_table.column("before", locale.date(earlier.first_day(), :short_month), width: 76),
    data_table.column("after", locale.date(later.first_day(), :short_month), width: 76),
    data_table.column("points", "Difference", width: 110, cell_class: "card-top"),
    data_table.column(
      "chart",
      "{signed(@scale.low)} to {signed(@scale.high)} points",
      cell_class: "chart",
      has_data: false,
    ),
    data_table.column("verdict", "Verdict", width: 175, has_data: false),
  ]
  live table = data_table.table(@rows, row => row.name, @columns, is_paged: false)

  <data_table.Table table={@table} label="Differences between the months" class="figures in-pane">
    view cell(row, field) {
      Difference { activity, gap, .. } = found.get(row.position) else return
      match field {
        "name" => <ActivityLabel activity={activity}/>
        "before" => <span class="before">"{row.before}%"</span>
        "after" => <span class="after">"{row.after}%"</span>
        "points" => <span class="difference">"{signed(gap.points)} ± {gap.margin}"</span>
        "chart" => <Interval
          scale={@scale}
          value={gap.points}
          least={gap.least}
          most={gap.most}
          margin={gap.margin}
          tint={tint_of(activity.id)}
        />
        else => <span
          class="badge"
          class.primary={gap.verdict().is_real()}
          class.warning={gap.verdict() is :hangs_on_missed}
        >
          {verdict_text(gap.verdict())}
        </span>
      }
    }
  </data_table.Table>
  <IntervalKey zero_label="No change"/>
  <p class="muted">
    "A change is real only if its whole bar, hatching and all, is clear of the line. These margins are extra wide, because checking {found.size} activities gives chance {found.size} tries at a false alarm."
  </p>
}

fn row_of(position: Size, change: Difference) -> Row {
  Row {
    position,
    name: change.activity.name,
    before: change.before,
    after: change.after,
    points: change.gap.points,
  }
}
