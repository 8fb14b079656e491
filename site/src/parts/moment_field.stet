// Every prompt of a period as a dot, with the days across and the hours down. A dot's area is the
// working time that it stands for, so a heavily sampled day has more dots and no more ink.
import locale
import time { Date }
import ../rules/asked { Asked }
import ./outcome { Mark }

// With more days than this, the dots would run together.
pub const max_days = 66

data Column { key date: Date, starts_month: Bool, prompts: List<Asked> }

pub view MomentField(all: [Asked]) {
  live columns = columns_of(all)
  live heaviest = all.map(asked => asked.minutes()).max() else 1.0
  live hours = all.map(asked => hour_of(asked.prompt.at))
  live first_hour = (@hours.min() else 9.0).floor()
  live last_hour = (@hours.max() else 16.0).floor() + 1.0

  <div
    class="field"
    role="img"
    aria-label="Every prompt, by its day and time"
    style.--days={max(@columns.size, 24)}
  >
    for column in @columns {
      <div class="day" class.starts-month={column.starts_month}>
        if column.starts_month {
          <span class="month">{locale.date(column.date, :short_month)}</span>
        }
        for asked in column.prompts key asked.index {
          down = 100.0 * (hour_of(asked.prompt.at) - @first_hour) / (@last_hour - @first_hour)
          <span
            class="spot"
            style.top="{down.round_to(1)}%"
            style.--scale={(asked.minutes() / @heaviest).sqrt().round_to(2)}
          >
            <Mark asked={asked}/>
          </span>
        }
      </div>
    }
  </div>
}

fn columns_of(all: [Asked]) -> List<Column> {
  var by_date = Map<Date, List<Asked>>()
  for asked in all { by_date.get_or_insert(asked.date, []).push(asked) }

  var columns = List<Column>()
  for date in by_date.keys()[max(0, by_date.size - max_days)..] {
    starts_month = columns.last()?.date.year_month() != date.year_month()
    columns.push(Column { date, starts_month, prompts: by_date[date] })
  }

  columns
}

// The hour on the device's clock, with its fraction.
fn hour_of(moment: Moment) -> F64 {
  local = moment + (locale.utc_offset(moment) else 0s)
  F64(time.time_of_day(local).ms_since_midnight()) / 3_600_000.0
}
