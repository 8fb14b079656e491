// Samples made-up months whose true shares are known, to see whether the margins keep their word.
import random { Rng }
import time { Date }
import ./activities { Activities }
import ./asked { Asked, asked_by }
import ./breakdown { breakdown }
import ./change { changes }
import ./day { Day, PromptCount }
import ./estimate { Estimate }
import ./inquiry { inquire }
import ./notation { DrawnDay, day_by_day, days_of, letters_of, march_1 }
import ./pace { Pace }
import ./prompt { Reply }
import ./question { Question }
import ./schedule { office_hours }
import ./week_part { WeekPart, hours_away, minutes_missed }

const days_a_month = 21

// The activity in each half hour of each day. Every third day is crowded with activity 0.
fn made_up_month(edit rng: Rng) -> List<List<Size>> {
  List.filled_by(days_a_month, day => {
    crowding = if day % 3 == 0 { 0.7 } else { 0.1 }
    List.filled_by(16, _ => if rng.chance(crowding) { 0 } else { Size(1 + rng.below(7)) })
  })
}

// The crowded days get four times the prompts, so plain counting would be far out.
fn sample(month: [List<Size>], edit rng: Rng) -> List<Asked> {
  sample_replying(month, edit rng, activity => Reply.doing(activity))
}

// A prompt is missed if there's no reply for what was being done.
fn sample_replying(
  month: [List<Size>],
  edit rng: Rng,
  reply_to: fn(Size) -> Reply?,
) -> List<Asked> {
  var days = Map<Date, Day>()
  for number, half_hours in month {
    date = march_1.with_day(number + 1)
    count: PromptCount = if number % 3 == 0 { 12 } else { 3 }
    var day = Day.draw(date.start_of_day(), 480, count, edit rng)
    for index, prompt in copy day.prompts {
      reply = reply_to(half_hours[(prompt.at - day.start) / 30m]) else continue
      _ = day.give(index, reply, prompt.at)
    }

    days[date] = day
  }

  asked_by(days, march_1.start_of_day() + 24h * 31)
}

fn true_percent(month: [List<Size>], activity: Size) -> F64 {
  100.0 * F64(month.sum(day => day.count(id => id == activity))) / F64(days_a_month * 16)
}

test "the truth is within the margin at least 19 times in 20, and the estimate doesn't lean" {
  set_time_limit(120s)
  var rng = random.new(1), covered = [0; 8], lean = 0.0
  for _ in 0..400 {
    month = made_up_month(edit rng)
    all = sample(month, edit rng)
    for activity in 0..8 {
      estimate = Estimate.of(all, activity) else panic("every prompt was answered")
      error = F64(estimate.share().percent) - true_percent(month, activity)
      if error.abs() <= F64(estimate.margin()) { covered[activity] += 1 }
      if activity == 0 { lean += error / 400.0 }
    }
  }

  expect covered.all(count => count >= 380)

  // Without the weights, this would be about 20 points.
  expect lean.abs() < 0.6
}

test "two months of just the same work set off a false alarm less than 1 time in 20" {
  set_time_limit(120s)
  var rng = random.new(2), alarms = 0
  for _ in 0..300 {
    month = made_up_month(edit rng)
    found =
      changes(Activities.usual(), office_hours, sample(month, edit rng), sample(month, edit rng))
    expect found.size == 8
    if found.any(change => change.gap.verdict().is_real()) { alarms += 1 }
  }

  expect alarms < 15
}

test "always missing one activity's prompts in one month sets off no more false alarms" {
  set_time_limit(120s)
  var rng = random.new(3), alarms = 0, held_back = 0
  for _ in 0..200 {
    month = made_up_month(edit rng)
    careless = sample_replying(month, edit rng, id => if id == 0 { none } else { Reply.doing(id) })
    found = changes(Activities.usual(), office_hours, sample(month, edit rng), careless)
    if found.any(change => change.gap.verdict().is_real()) { alarms += 1 }
    if found[0].gap.verdict() is :hangs_on_missed { held_back += 1 }
  }

  // Most of these months would be announced as a fall, if the misses were ignored.
  expect alarms < 10 and held_back > 100
}

test "the true lead of one activity over another is within its margin 19 times in 20" {
  set_time_limit(120s)
  (activity, rival) = each((0, 1), (1, 2))
  question = Question { activity, test: :outweighs(rival) }
  var rng = random.new(4), covered = 0
  for _ in 0..300 {
    month = made_up_month(edit rng)
    gap = inquire(question, Activities.usual(), office_hours, sample(month, edit rng))?.gap()
      else panic("every prompt was answered")
    lead = true_percent(month, activity) - true_percent(month, rival)
    if (F64(gap.points) - lead).abs() <= F64(gap.margin) { covered += 1 }
  }

  expect covered >= 285
}

test "the true hours are in their range 19 times in 20, when over a quarter of the week is free" {
  set_time_limit(120s)
  var rng = random.new(5), covered = [0; 5]
  for _ in 0..300 {
    month = made_up_month(edit rng)
    all = sample_replying(month, edit rng, id => if id < 5 {
      Reply.doing(id)
    } else {
      Reply.not_at_work
    })

    for activity in 0..5 {
      range = WeekPart.of(all, activity)?.time_in(office_hours) else panic("nothing was answered")
      minutes = true_percent(month, activity) / 100.0 * 40.0 * 60.0
      if F64(range.least_minutes) <= minutes <= F64(range.most_minutes) { covered[activity] += 1 }
    }
  }

  expect covered.all(count => count >= 285)
}

fn chance_of(hits: Int, answers: Int, truth: F64) -> F64 {
  ways = F64(answers + 1).gamma() / F64(hits + 1).gamma() / F64(answers - hits + 1).gamma()
  ways * truth.powi(hits) * (1.0 - truth).powi(answers - hits)
}

test "the margin keeps its word from the very first answers" {
  set_time_limit(120s)
  answers = each(1..=40)
  outcomes = List.filled_by(answers + 1, hits => {
    all = days_of(hits, "0") + days_of(Size(answers - hits), "1")
    Estimate.of(all, 0) else panic("every prompt was answered")
  })

  // A true share is seldom a whole percentage, and the page's figures always are.
  for tenths in 0..=1000 {
    var covered = 0.0
    for hits, estimate in outcomes {
      if (10 * estimate.share().percent - tenths).abs() <= 10 * estimate.margin() {
        covered += chance_of(hits, answers, F64(tenths) / 1000.0)
      }
    }

    expect covered >= 0.95
  }
}

test "marking whole days as not at work gives the same figures as pausing them" (
  days: List<(DrawnDay, Bool)>,
) {
  marked = day_by_day(days.map(((day, is_off)) => if is_off {
    "-".repeat(day.size)
  } else {
    letters_of(day)
  }))

  paused = marked.filter(asked => not days[asked.date.day_number() - march_1.day_number()].1)
  expect breakdown(Activities.usual(), marked) == breakdown(Activities.usual(), paused)
  expect hours_away(marked, office_hours) == hours_away(paused, office_hours)
  expect minutes_missed(marked, office_hours) == minutes_missed(paused, office_hours)
  expect Pace.of(office_hours, marked) == Pace.of(office_hours, paused)
}
