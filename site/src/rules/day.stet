// A working day, and the moments that chance picked in it.
import json { Json }
import random { Rng }
import ./prompt { Answer, Prompt, Reply }

pub const max_prompts = 12

// Weights are counted in these parts of a minute. Every number of prompts up to twelve divides it,
// so no weight has to be rounded.
pub const parts_per_minute = 27_720

pub type PromptCount = Int where 1 <= it <= max_prompts, "Choose from 1 to 12."

// A day has 25 hours when the clocks go back.
pub type Minutes = Int where 1 <= it <= 25 * 60

pub type Day {
  pub readonly start: Moment,
  pub readonly minutes: Minutes,
  pub readonly prompts: List<Prompt>,
} where 1 <= prompts.size <= max_prompts
  // It has one prompt in each of its equal stretches, even if it was loaded from a backup.
  claim every stretch, prompt in @prompts {
    is_in_stretch(prompt.at - @start, @minutes, @prompts.size, stretch)
  }
  // Once a day has been drawn, no moment is added to it, dropped from it or moved.
  claim every method { has_same_moments(old self, self) }

pub Day is Json

pub spec fn has_same_moments(before: Day, after: Day) -> Bool {
  before.start == after.start
    and before.minutes == after.minutes
    and before.prompts.size == after.prompts.size
    and every i in 0..before.prompts.size { before.prompts[i].at == after.prompts[i].at }
}

pub spec fn Day.is_unanswered(self) -> Bool {
  every prompt in @prompts { prompt.answer is none }
}

// A moment stands for the second that it begins, and a stretch may begin partway through that.
spec fn is_in_stretch(since_start: Duration, minutes: Int, count: Int, stretch: Int) -> Bool {
  (ms, day_ms) = (since_start.ms(), minutes * 60_000)
  stretch * day_ms < (ms + 1000) * count and ms * count < (stretch + 1) * day_ms
}

// Cuts the day into equal stretches and picks one moment in each. That keeps the prompts from
// bunching up, and still gives every second the same chance.
pub fn Day.draw(start: Moment, minutes: Minutes, count: PromptCount, edit rng: Rng) -> Day {
  // Sums on moments stop at the year 20237, which is far beyond any date.
  require (start + 1m * minutes) - start == 1m * minutes

  claim result.start == start and result.minutes == minutes and result.prompts.size == count
  claim result.is_unanswered()

  // Nobody is asked outside their hours, or about a later stretch before an earlier one.
  claim every prompt in result.prompts { start <= prompt.at < start + 1m * minutes }
  claim every i in 1..count { result.prompts[i - 1].at <= result.prompts[i].at }

  seconds = minutes * 60
  var prompts = List<Prompt>()
  for stretch in 0..count {
    prompts.push(Prompt(start + 1s * pick_second(seconds, count, stretch, rng.below(seconds))))
  }

  Day { start, minutes, prompts }
}

// The day is laid out as `count * seconds` tickets, with `count` of them for each second. Each
// stretch has `seconds` tickets in a row, and `roll` picks one of those.
fn pick_second(seconds: Size, count: PromptCount, stretch: Size, roll: Size) -> Int {
  require stretch < count, roll < seconds

  claim 0 <= result < seconds
  claim result * count <= stretch * seconds + roll < (result + 1) * count

  (stretch * seconds + roll) / count
}

pub fn Day.end(self) -> Moment { @start + 1m * @minutes }

// How much working time each of the day's prompts stands for.
pub fn Day.weight(self) -> Size {
  // A day counts for its length, however heavily it was sampled.
  claim result * @prompts.size == @minutes * parts_per_minute
  claim result > 0

  @minutes * (parts_per_minute / @prompts.size)
}

pub fn Day.give(edit self, index: Size, reply: Reply, now: Moment) -> Bool {
  claim every i in 0..@prompts.size { i == index or @prompts[i] == (old @prompts)[i] }
  claim result == ((old @prompts).get(index) is some(prompt) and prompt.accepts(reply, now))
  claim if result { @prompts[index].answer == Answer { reply, at: now } } else { self == old self }

  index < @prompts.size and @prompts[index].give(reply, now)
}

pub fn Day.withdraw(edit self, index: Size, now: Moment) {
  claim every i in 0..@prompts.size { i == index or @prompts[i] == (old @prompts)[i] }
  claim if (old @prompts).get(index) is some(prompt) {
    @prompts[index].answer == if prompt.can_withdraw(now) { none } else { prompt.answer }
  }

  if index < @prompts.size { @prompts[index].withdraw(now) }
}

// Whether every answer is about one of the first `count` activities.
pub fn Day.names_only_first(self, count: Size) -> Bool {
  @prompts.all(prompt => prompt.answer?.reply is not some(:doing(id)) or id < count)
}
