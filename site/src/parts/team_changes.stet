// What has really changed for the team from one month to another.
import time { YearMonth }
import ../rules/team_change { TeamComparison }
import ../rules/team_file { TeamFile }
import ./differences { ChangeTable, Difference, Findings }
import ./list_notices { TeamComparisonWarning }
import ./month_select { MonthPair, MonthPairSelect }
import ./team_labels { Palette, Uncommon, WhoCounts }

pub view TeamChanges(files: [TeamFile], months: [YearMonth], palette: Palette) {
  var pair = MonthPair.latest_of(months)

  live earlier = @pair.earlier()
  live later = @pair.later()

  <section class="two-months panel stack">
    <header class="title">
      <h2>"Two months"</h2>
      <MonthPairSelect months={months} pair={edit @pair}/>
    </header>
    if @earlier == @later {
      <p class="empty">"Choose two different months."</p>
    } else {
      <Compared files={files} earlier={@earlier} later={@later} palette={palette}/>
    }
  </section>
}

view Compared(files: [TeamFile], earlier: YearMonth, later: YearMonth, palette: Palette) {
  live comparison = TeamComparison.of(files, earlier, later)
  live found = @comparison.changes.map(change => Difference {
    activity: palette.label(change.activity),
    before: change.before.percent,
    after: change.after.percent,
    gap: change.gap,
  })

  if @comparison.headcount.counted == 0 {
    <p class="empty">"Nobody has both months"</p>
  } else {
    <WhoCounts headcount={@comparison.headcount}/>
    <Findings found={@found} earlier={earlier} later={later}/>
    <TeamComparisonWarning has_list_changed={@comparison.has_list_changed}/>
    <ChangeTable found={@found} earlier={earlier} later={later}/>
    <Uncommon activities={@comparison.changes.map(change => change.activity)}/>
  }
}
