// What has really changed from one month to another.
import fields
import icons { Icon }
import locale
import time { YearMonth }
import extra/data_table
import ../parts/activity_label { ActivityLabel, tint_of }
import ../parts/interval { Interval, IntervalKey, Scale }
import ../parts/list_warning { ListWarning }
import ../parts/trend_charts { TrendCharts }
import ../parts/wording { month_text, points_text, signed, week_of_days }
import ../rules/activities { Activities }
import ../rules/asked { in_month }
import ../rules/change { Change, changes }
import ../rules/gap { Verdict }
import ../rules/schedule { Schedule }
import ../rules/trend { long_months, months_shown, short_months, trends }
import ../state

data Row { position: Size, name: Text, before: Int, after: Int, points: Int }
Row is fields.Fields

table verdict_text(verdict: Verdict) -> Str {
  :higher          => "Real rise"
  :lower           => "Real fall"
  :hangs_on_missed => "Misses could explain it"
  :within_margin   => "Within the margin"
}

pub view Months(activities: Activities, schedule: Schedule) {
  live months = long_months(state.all_asked, schedule)

  if @months.size < 2 {
    <h1>"What has changed"</h1>
    <div class="panel empty">
      <h2>"This takes two months"</h2>
      <p>
        "Once two calendar months each have answers on at least {week_of_days(schedule)}, they'll be compared here."
      </p>
    </div>
    <LeftOut schedule={schedule}/>
  } else {
    <Comparison activities={activities} schedule={schedule} months={@months} key={@months}/>
    <section class="panel stack">
      <hgroup>
        <h2>"Month by month"</h2>
        <p>"Each bar is a margin of error. A line joins two months only if the change is real."</p>
      </hgroup>
      <ListWarning
        activities={activities}
        first={@months[max(0, @months.size - months_shown)].first_day()}
        last={@months[@months.size - 1].last_day()}
      />
      <TrendCharts trends={trends(activities, schedule, state.all_asked)}/>
    </section>
  }
}

view Comparison(activities: Activities, schedule: Schedule, months: [YearMonth]) {
  var first = months[months.size - 2]
  var second = months[months.size - 1]

  live earlier = if @first.months_until(@second) > 0 { @first } else { @second }
  live later = if @earlier == @first { @second } else { @first }
  live found = changes(
    activities,
    schedule,
    in_month(state.all_asked, @earlier),
    in_month(state.all_asked, @later),
  )

  <header class="title">
    <h1>"What has changed"</h1>
    <div class="row">
      <MonthSelect label="One month" months={months} month={edit @first}/>
      "and"
      <MonthSelect label="The other month" months={months} month={edit @second}/>
    </div>
  </header>
  <LeftOut schedule={schedule}/>
  if @first == @second {
    <p class="panel empty">"Choose two different months."</p>
  } else {
    <section class="panel stack">
      <Findings found={@found} earlier={@earlier} later={@later}/>
      <ListWarning activities={activities} first={@earlier.first_day()} last={@later.last_day()}/>
      <ChangeTable found={@found} earlier={@earlier} later={@later}/>
    </section>
  }
}

view LeftOut(schedule: Schedule) {
  live names = short_months(state.all_asked, schedule).map(month => month_text(month))

  if not @names.is_empty() {
    <p class="left-out muted">
      "Left out, with answers on fewer than {week_of_days(schedule)}: {@names.join(", ")}."
    </p>
  }
}

view MonthSelect(label: Str, months: [YearMonth], edit month: YearMonth) {
  <select aria-label={label} value={edit @month}>
    for choice in months key choice {
      <option value="{choice}">{month_text(choice)}</option>
    }
  </select>
}

view Findings(found: [Change], earlier: YearMonth, later: YearMonth) {
  live real = found.filter(change => change.gap.verdict().is_real())
  live count = if @real.is_empty() {
    "No change to report"
  } else {
    @real.size.with_noun("real change", "real changes")
  }

  <h2 class="finding">
    "{@count} from {month_text(earlier)} to {month_text(later)}"
    if later == state.today.year_month() { " so far" }
  </h2>
  if @real.is_empty() {
    <p class="muted">
      "That doesn't mean that nothing changed. It means that chance or missed prompts could explain every difference."
    </p>
  } else {
    <ul class="news">
      for change in @real key change.activity.id {
        is_rise = change.gap.points > 0
        <li class="tint-{tint_of(change.activity.id)}">
          <Icon name={if is_rise { icons.trending_up } else { icons.trending_down }}/>
          <p>
            <strong>
              "{change.activity.name} {if is_rise { "rose" } else { "fell" }} by {points_text(change.gap.points)}"
            </strong>
            " give or take {change.gap.margin}, from {change.before.share().percent}% to {change.after.share().percent}%"
          </p>
        </li>
      }
    </ul>
  }
}

view ChangeTable(found: [Change], earlier: YearMonth, later: YearMonth) {
  live rows = List.filled_by(found.size, position => row_of(position, found[position]))
  live reach =
    found.map(change => max(change.gap.most, -change.gap.least) + change.gap.margin).max() else 0
  live scale = Scale.covering(-min(@reach, 100), min(@reach, 100))
  live columns = [
    data_table.column("name", "Activity", width: 160, cell_class: "card-top"),
    data_table.column("before", locale.date(earlier.first_day(), :short_month), width: 76),
    data_table.column("after", locale.date(later.first_day(), :short_month), width: 76),
    data_table.column("points", "Difference", width: 110, cell_class: "card-top"),
    data_table.column(
      "chart",
      "{signed(@scale.low)} to {signed(@scale.high)} points",
      cell_class: "chart",
      has_data: false,
    ),
    data_table.column("verdict", "Verdict", width: 175, has_data: false),
  ]
  live table = data_table.table(@rows, row => row.name, @columns, is_paged: false)

  <data_table.Table table={@table} label="Differences between the months" class="figures in-pane">
    view cell(row, field) {
      Change { activity, gap, .. } = found.get(row.position) else return
      match field {
        "name" => <ActivityLabel activity={activity}/>
        "before" => <span class="before">"{row.before}%"</span>
        "after" => <span class="after">"{row.after}%"</span>
        "points" => <span class="difference">"{signed(gap.points)} ± {gap.margin}"</span>
        "chart" => <Interval
          scale={@scale}
          value={gap.points}
          least={gap.least}
          most={gap.most}
          margin={gap.margin}
          tint={tint_of(activity.id)}
        />
        else => <span
          class="badge"
          class.primary={gap.verdict().is_real()}
          class.warning={gap.verdict() is :hangs_on_missed}
        >
          {verdict_text(gap.verdict())}
        </span>
      }
    }
  </data_table.Table>
  <IntervalKey zero_label="No change"/>
  <p class="muted">
    "A change is real only if its whole bar, hatching and all, is clear of the line. These margins are extra wide, because checking {found.size} activities gives chance {found.size} tries at a false alarm."
  </p>
}

fn row_of(position: Size, change: Change) -> Row {
  Row {
    position,
    name: change.activity.name,
    before: change.before.share().percent,
    after: change.after.share().percent,
    points: change.gap.points,
  }
}
