// Where the team's week went in one month.
import fields
import time { YearMonth }
import extra/data_table
import ../rules/activities { Activity }
import ../rules/team_file { TeamFile }
import ../rules/team_month { TeamMonth, TeamSlice }
import ./activity_label { ActivityLabel, tint_of }
import ./differences { MonthSelect }
import ./interval { Interval, Scale }
import ./response_panel { ResponseCounts }
import ./shares { ShareFigure, SharesKey, WeekBar, range_text }
import ./team_labels { Palette, Uncommon, WhoCounts }

data Row { id: Size, name: Text, percent: Int, margin: Int, least: Int, most: Int }
Row is fields.Fields

pub view TeamShares(files: [TeamFile], months: [YearMonth], palette: Palette) {
  var month = months[months.size - 1]

  live found = TeamMonth.of(files, @month)

  <section class="one-month panel stack">
    <header class="title">
      <h2>"One month"</h2>
      <MonthSelect label="Month" months={months.reversed()} month={edit @month}/>
    </header>
    <WhoCounts headcount={@found.headcount}/>
    <WeekBar
      fractions={@found.slices.map(slice => (palette.label(slice.activity), slice.fraction))}
    />
    <ShareTable rows={@found.slices.map(slice => row_of(slice, palette))}/>
    <Uncommon activities={@found.slices.map(slice => slice.activity)}/>
    <SharesKey/>
    <p class="muted">
      "Each person counts in proportion to the length of their week, however many prompts they answered."
    </p>
  </section>
  <section class="panel stack"><ResponseCounts response={@found.response}/></section>
}

view ShareTable(rows: List<Row>) {
  live scale = Scale.covering(0, min(100, rows.map(row => row.most + row.margin).max() else 0))
  live columns = [
    data_table.column("name", "Activity", width: 160, cell_class: "card-top"),
    data_table.column("percent", "Share", width: 115, cell_class: "card-top"),
    data_table.column("chart", "0 to {@scale.high}%", cell_class: "chart", has_data: false),
    data_table.column("missed", "With misses", width: 105, numeric: true, has_data: false),
  ]
  live table = data_table.table(rows, row => "{row.id}", @columns, is_paged: false)

  <data_table.Table
    table={@table}
    label="The team's shares of working time"
    class="figures in-pane"
  >
    view cell(row, field) {
      match field {
        "name" => <ActivityLabel activity={Activity { id: row.id, name: row.name }}/>
        "percent" => <ShareFigure percent={row.percent} margin={row.margin}/>
        "chart" => <Interval
          scale={@scale}
          value={row.percent}
          least={row.least}
          most={row.most}
          margin={row.margin}
          tint={tint_of(row.id)}
        />
        else => <span class="range">{range_text(row.least, row.most)}</span>
      }
    }
  </data_table.Table>
}

fn row_of(slice: TeamSlice, palette: Palette) -> Row {
  Row {
    id: palette.label(slice.activity).id,
    name: slice.activity.name,
    percent: slice.share.percent,
    margin: slice.margin,
    least: slice.share.least,
    most: slice.share.most,
  }
}
