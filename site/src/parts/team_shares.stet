// Where the team's week went in one month.
import time { YearMonth }
import ../rules/team_file { TeamFile }
import ../rules/team_month { TeamMonth }
import ./month_select { MonthSelect }
import ./response_panel { ResponseCounts }
import ./shares { ShareRow, ShareTable, SharesKey, WeekBar }
import ./team_labels { Palette, Uncommon, WhoCounts }

pub view TeamShares(files: [TeamFile], months: [YearMonth], palette: Palette) {
  var month = months[months.size - 1]

  live found = TeamMonth.of(files, @month)
  live rows = @found.slices.map(
    slice => ShareRow.of(palette.label(slice.activity), slice.share, slice.margin)
  )

  <section class="one-month panel stack">
    <header class="title">
      <h2>"One month"</h2>
      <MonthSelect label="Month" months={months.reversed()} month={edit @month}/>
    </header>
    <WhoCounts headcount={@found.headcount}/>
    <WeekBar
      fractions={@found.slices.map(slice => (palette.label(slice.activity), slice.fraction))}
    />
    <ShareTable label="The team's shares of working time" rows={@rows}/>
    <Uncommon activities={@found.slices.map(slice => slice.activity)}/>
    <SharesKey/>
    <p class="muted">
      "Each person counts in proportion to the length of their week, however many prompts they answered."
    </p>
  </section>
  <section class="panel stack"><ResponseCounts response={@found.response}/></section>
}
