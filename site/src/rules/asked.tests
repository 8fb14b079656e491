import random
import ./notation { march_1, one_day }

// Lets other tests have a prompt without drawing a day, which the program can't.
pub fn made_up(date: Date, index: Size, prompt: Prompt, weight: Size, now: Moment) -> Asked {
  Asked { date, index, prompt, weight, status: prompt.status(now) }
}

test "each prompt that has come is counted once, and one to come isn't given away" {
  var rng = random.new(3)
  var day = Day.draw(march_1.start_of_day(), 1440, 5, edit rng)
  at = day.prompts.map(prompt => prompt.at)
  expect day.give(0, :doing(0), at[0] + 1m) and day.give(1, :doing(0), at[1] + 1h)

  var days = Map<Date, Day>()
  days[march_1] = day
  all = asked_by(days, at[3])
  expect all.map(asked => asked.status) == [:answered, :late, :missed, :waiting]
  expect Response.of(all) == Response { answered: 1, late: 1, missed: 1, waiting: 1 }
}

test "a month has its first and last days, and no others" {
  dates = [march_1.plus_days(-1) else march_1, march_1, march_1.with_day(31)]
  all = dates.flat_map(date => one_day("0", date: date))
  expect in_month(all, march_1.year_month()).map(asked => asked.date.day) == [1, 31]
  expect months_of(all).map(month => month.month) == [2, 3]
}
