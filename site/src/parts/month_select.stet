// Choosing a month, or two to compare, for one person or for the team.
import time { YearMonth }
import ./wording { month_text }

pub view MonthSelect(label: Str, months: [YearMonth], edit month: YearMonth) {
  <select aria-label={label} value={edit @month}>
    for choice in months key choice {
      <option value="{choice}">{month_text(choice)}</option>
    }
  </select>
}

// The two may be chosen in either order, or be the same.
pub type MonthPair { first: YearMonth, second: YearMonth }

pub fn MonthPair.latest_of(months: [YearMonth]) -> MonthPair {
  MonthPair { first: months[months.size - 2], second: months[months.size - 1] }
}

pub fn MonthPair.earlier(self) -> YearMonth { min(@first, @second) }

pub fn MonthPair.later(self) -> YearMonth { max(@first, @second) }

pub view MonthPairSelect(months: [YearMonth], edit pair: MonthPair) {
  <div class="row">
    <MonthSelect label="One month" months={months} month={edit @pair.first}/>
    "and"
    <MonthSelect label="The other month" months={months} month={edit @pair.second}/>
  </div>
}
