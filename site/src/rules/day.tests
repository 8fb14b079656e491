import random

const nine = Moment.from_ms(1_803_891_600_000)

test "every second of a day has exactly the same chance" (count: PromptCount) {
  // Few counts divide this, so most stretches end partway through a second.
  seconds = 61
  var tickets = List.filled(seconds, 0)
  for stretch in 0..count {
    for roll in 0..seconds { tickets[pick_second(seconds, count, stretch, roll)] += 1 }
  }

  expect tickets == List.filled(seconds, count)
}

test "a day's moments are in order, within its hours" (
  minutes: Minutes,
  count: PromptCount,
  seed: u32,
) {
  var rng = random.new(seed)
  day = Day.draw(nine, minutes, count, edit rng)
  moments = day.prompts.map(prompt => prompt.at)
  expect moments.size == count and moments == moments.sorted()
  expect moments.all(at => nine <= at < day.end())
}

test "over many days, each half hour is picked about as often as the others" {
  var rng = random.new(1), picks = List.filled(16, 0)
  for _ in 0..3200 {
    for prompt in Day.draw(nine, 480, 5, edit rng).prompts {
      picks[(prompt.at - nine).ms() / 1_800_000] += 1
    }
  }

  // Each expects 1,000 picks, with a standard deviation of about 27.
  expect picks.all(count => 900 < count < 1100)
}

test "a prompt on a day with twice as many stands for half as long" {
  var rng = random.new(1)
  expect Day.draw(nine, 480, 4, edit rng).weight() == 120 * parts_per_minute
  expect Day.draw(nine, 480, 8, edit rng).weight() == 60 * parts_per_minute
}

test "one prompt's place in its stretch gives away nothing about the next one's" {
  // Each pair of prompts falls in the early or the late half of its two stretches.
  var rng = random.new(2), pairs = [0; 4]
  for _ in 0..4000 {
    halves = Day.draw(nine, 480, 2, edit rng).prompts.map(prompt => (prompt.at - nine) / 2h % 2)
    pairs[2 * halves[0] + halves[1]] += 1
  }

  // Each expects 1,000, with a standard deviation of about 27.
  expect pairs.all(count => 900 < count < 1100)
}
