import ./notation { one_day }

fn share_in(all: [Asked], activity: ActivityId) -> Share? { Tally.of(all, activity)?.share() }

test "a heavily sampled day counts for no more than a lightly sampled one" {
  // Twelve of the fourteen answers name activity 0, but it filled just one day of the two.
  all = one_day("000000000000") + one_day("11")
  expect share_in(all, 0) == Share { percent: 50, least: 50, most: 50 }
}

test "missed prompts leave the estimate alone, and widen its range" {
  expect share_in(one_day("0111xx"), 0) == Share { percent: 25, least: 17, most: 50 }
  expect share_in(one_day("0111xx"), 2) == Share { percent: 0, least: 0, most: 33 }
}

test "a miss on a lightly sampled day leaves more time unknown" {
  expect share_in(one_day("0x") + one_day("11111111"), 0)?.most == 50
  expect share_in(one_day("01") + one_day("1111111x"), 0)?.most == 31
}

test "time away from work, and a prompt that's still waiting, are left out" {
  expect share_in(one_day("01--??"), 0) == Share { percent: 50, least: 50, most: 50 }
}

test "there's no share until an activity has been named" {
  expect share_in([], 0) is none
  expect share_in(one_day("x-?"), 0) is none
}
