// Small pieces of text that several screens use.
import locale
import time { YearMonth }

pub fn month_text(month: YearMonth) -> Text { locale.date(month.first_day(), :month_and_year) }

pub fn points_text(points: Int) -> Text { points.abs().with_noun("point", "points") }

pub fn signed(points: Int) -> Text {
  if points > 0 { "+{points}" } else if points < 0 { "−{-points}" } else { "0" }
}
