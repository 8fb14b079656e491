const noon = Moment.from_ms(1_803_902_400_000)

fn answered_after(delay: Duration, reply: Reply = :doing(0)) -> Prompt {
  var prompt = Prompt(noon)
  expect prompt.give(reply, noon + delay)
  prompt
}

test "an unanswered prompt waits for two hours, and is then missed" {
  prompt = Prompt(noon)
  expect prompt.status(noon - 1ms) == :upcoming
  expect prompt.status(noon) == :waiting
  expect prompt.status(noon + 2h) == :waiting
  expect prompt.status(noon + 2h + 1ms) == :missed
}

test "an answer is late after five minutes" {
  expect answered_after(5m).status(noon + 9h) == :answered
  expect answered_after(5m + 1ms).status(noon + 9h) == :late
}

test "a second answer doesn't replace the first" {
  var prompt = answered_after(1m)
  expect not prompt.give(:doing(3), noon + 2m)
  expect prompt.answer?.reply == :doing(0)
}

test "a missed prompt can only be told that nobody was at work" {
  var prompt = Prompt(noon)
  expect not prompt.give(:doing(0), noon + 3h)
  expect prompt.give(:not_at_work, noon + 72h)
  expect prompt.status(noon + 72h) == :late
  prompt.withdraw(noon + 96h)
  expect prompt.status(noon + 96h) == :missed
}

test "an answer that's corrected is timed from the correction" {
  var prompt = answered_after(1m)
  prompt.withdraw(noon + 30m)
  expect prompt.give(:doing(1), noon + 30m)
  expect prompt.status(noon + 30m) == :late
}
