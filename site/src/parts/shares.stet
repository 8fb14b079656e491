// How the activities' shares of a week are drawn, for one person or for the team.
import fields
import extra/data_table
import ../rules/activities { Activity }
import ../rules/tally { Share }
import ./activity_label { ActivityLabel, tint_of }
import ./interval { Interval, IntervalKey, Scale }

pub view WeekBar(fractions: [(Activity, F64)]) {
  <div class="week-bar" aria-hidden="true">
    for (activity, fraction) in fractions if fraction > 0.0 key activity.id {
      <span class="tint-{tint_of(activity.id)}" style.flex-grow={fraction.round_to(3) * 100.0}>
        <span>{activity.name}</span>
      </span>
    }
  </div>
}

// Only one's own week has the last two.
pub data ShareRow {
  id: Size,
  name: Text,
  percent: Int,
  margin: Int,
  least: Int,
  most: Int,
  hours: Text = "",
  answers: Int = 0,
}

pub ShareRow is fields.Fields

pub fn ShareRow.of(activity: Activity, share: Share, margin: Int) -> ShareRow {
  ShareRow {
    id: activity.id,
    name: activity.name,
    percent: share.percent,
    margin,
    least: share.least,
    most: share.most,
  }
}

// It has columns of hours and answers if it's given the length of one's own week, such as "37.5".
pub view ShareTable(label: Str, rows: List<ShareRow>, week_hours: Text? = none) {
  live scale = Scale.covering(0, min(100, rows.map(row => row.most + row.margin).max() else 0))
  live columns = columns_for(@scale, week_hours)
  live table = data_table.table(rows, row => "{row.id}", @columns, is_paged: false)

  <data_table.Table table={@table} label={label} class="figures in-pane">
    view cell(row, field) {
      match field {
        "name" => <ActivityLabel activity={Activity { id: row.id, name: row.name }}/>
        "percent" => <span class="share"><strong>"{row.percent}%"</strong> " ± {row.margin}"</span>
        "chart" => <Interval
          scale={@scale}
          value={row.percent}
          least={row.least}
          most={row.most}
          margin={row.margin}
          tint={tint_of(row.id)}
        />
        "hours" => <span class="hours">{row.hours}</span>
        "missed" => <span class="range">{range_text(row.least, row.most)}</span>
        else => <span class="answers">{row.answers}</span>
      }
    }
  </data_table.Table>
}

fn columns_for(scale: Scale, week_hours: Text?) -> List<data_table.Column> {
  name = data_table.column("name", "Activity", width: 160, cell_class: "card-top")
  share = data_table.column("percent", "Share", width: 115, cell_class: "card-top")
  chart = data_table.column("chart", "0 to {scale.high}%", cell_class: "chart", has_data: false)
  missed = data_table.column("missed", "With misses", width: 105, numeric: true, has_data: false)
  week = week_hours else return [name, share, chart, missed]
  hours = data_table.column("hours", "Of {week} hours", width: 105, numeric: true, has_data: false)
  answers = data_table.column("answers", "Answers", width: 90, cell_class: "wide-only")
  [name, share, chart, hours, missed, answers]
}

fn range_text(least: Int, most: Int) -> Text {
  if least == most { "{least}%" } else { "{least}–{most}%" }
}

pub view SharesKey() {
  <IntervalKey zero_label="Zero"/>
  <p class="muted">
    "The true share is within the margin about 19 times in 20, if the missed moments were like the rest. “With misses” gives the share if none of them was this activity, and if they all were."
  </p>
}
