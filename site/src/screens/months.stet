// What has really changed from one month to another.
import time { YearMonth }
import ../parts/differences { ChangeTable, Difference, Findings }
import ../parts/list_notices { ComparisonWarning }
import ../parts/month_select { MonthPair, MonthPairSelect }
import ../parts/trend_charts { TrendCharts }
import ../parts/wording { month_text, week_of_days }
import ../rules/activities { Activities }
import ../rules/asked { in_month }
import ../rules/change { Change, changes }
import ../rules/schedule { Schedule }
import ../rules/trend { long_months, months_shown, short_months, trends }
import ../state

pub view Months(activities: Activities, schedule: Schedule) {
  live months = long_months(state.all_asked, schedule)

  if @months.size < 2 {
    <h1>"What has changed"</h1>
    <div class="panel empty">
      <h2>"This takes two months"</h2>
      <p>
        "Once two calendar months each have answers on at least {week_of_days(schedule)}, they'll be compared here."
      </p>
    </div>
    <LeftOut schedule={schedule}/>
  } else {
    <TwoMonths activities={activities} schedule={schedule} months={@months} key={@months}/>
    <section class="panel stack">
      <hgroup>
        <h2>"Month by month"</h2>
        <p>"Each bar is a margin of error. A line joins two months only if the change is real."</p>
      </hgroup>
      <ComparisonWarning
        activities={activities}
        first={@months[max(0, @months.size - months_shown)].first_day()}
        last={@months[@months.size - 1].last_day()}
      />
      <TrendCharts trends={trends(activities, schedule, state.all_asked)}/>
    </section>
  }
}

view TwoMonths(activities: Activities, schedule: Schedule, months: [YearMonth]) {
  var pair = MonthPair.latest_of(months)

  live earlier = @pair.earlier()
  live later = @pair.later()
  live found = changes(
    activities,
    schedule,
    in_month(state.all_asked, @earlier),
    in_month(state.all_asked, @later),
  ).map(change => difference_of(change))

  <header class="title">
    <h1>"What has changed"</h1>
    <MonthPairSelect months={months} pair={edit @pair}/>
  </header>
  <LeftOut schedule={schedule}/>
  if @earlier == @later {
    <p class="panel empty">"Choose two different months."</p>
  } else {
    <section class="panel stack">
      <Findings
        found={@found}
        earlier={@earlier}
        later={@later}
        is_unfinished={@later == state.today.year_month()}
      />
      <ComparisonWarning
        activities={activities}
        first={@earlier.first_day()}
        last={@later.last_day()}
      />
      <ChangeTable found={@found} earlier={@earlier} later={@later}/>
    </section>
  }
}

view LeftOut(schedule: Schedule) {
  live names = short_months(state.all_asked, schedule).map(month => month_text(month))

  if not @names.is_empty() {
    <p class="left-out muted">
      "Left out, with answers on fewer than {week_of_days(schedule)}: {@names.join(", ")}."
    </p>
  }
}

fn difference_of(change: Change) -> Difference {
  Difference {
    activity: change.activity,
    before: change.before.share().percent,
    after: change.after.share().percent,
    gap: change.gap,
  }
}
