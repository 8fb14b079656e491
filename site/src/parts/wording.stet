// Small pieces of text that several screens use.
import locale
import time { YearMonth }
import ../rules/schedule { Schedule }

pub fn month_text(month: YearMonth) -> Text { locale.date(month.first_day(), :month_and_year) }

pub fn points_text(points: Int) -> Text { points.abs().with_noun("point", "points") }

// How many days a period needs, such as "5 days".
pub fn week_of_days(schedule: Schedule) -> Text { schedule.days_a_week().with_noun("day", "days") }

pub fn signed(points: Int) -> Text {
  if points > 0 { "+{points}" } else if points < 0 { "−{-points}" } else { "0" }
}
