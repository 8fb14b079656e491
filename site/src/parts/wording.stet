// Small pieces of text that several screens use.
import locale
import time { YearMonth }
import ../rules/prompt { is_still_on_time }
import ../rules/schedule { Schedule }

// What the card, the title and a notification ask about the prompt that came at `at`.
pub fn prompt_text(at: Moment, now: Moment) -> Text {
  if is_still_on_time(at, now) {
    "What are you doing?"
  } else {
    "What were you doing at {locale.moment_time(at)}?"
  }
}

pub fn month_text(month: YearMonth) -> Text { locale.date(month.first_day(), :month_and_year) }

// Such as "2 months, up to February 2027".
pub fn months_text(months: [YearMonth]) -> Text {
  latest = month_text(months.max() else panic("a team file has a month"))
  if months.size == 1 { latest } else { "{months.size} months, up to {latest}" }
}

pub fn points_text(points: Int) -> Text { points.abs().with_noun("point", "points") }

// How many days a period needs, such as "5 days".
pub fn week_of_days(schedule: Schedule) -> Text { schedule.days_a_week().with_noun("day", "days") }

pub fn signed(points: Int) -> Text {
  if points > 0 { "+{points}" } else if points < 0 { "−{-points}" } else { "0" }
}
