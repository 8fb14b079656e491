import ./asked { made_up }
import ./notation { march_1 }
import ./prompt { Prompt }

fn at(minute: Int) -> Moment { march_1.start_of_day() + 9h + 1m * minute }

// A prompt that came at that minute of the day, as it stands at `now`.
fn came(index: Size, minute: Int, now: Moment, is_answered: Bool = false) -> Asked {
  var prompt = Prompt(at(minute))
  if is_answered { _ = prompt.give(:not_at_work, now) }
  made_up(march_1, index, prompt, 1, now)
}

test "a prompt comes back once, thirty minutes after it was put off" {
  var put_off = PutOff()
  first = came(0, 0, at(1))
  expect put_off.add(first, at(1))
  expect put_off.back_at(first) == at(31) and put_off.next_return() == at(31)
  expect put_off.bring_back([first], at(31) - 1ms).is_empty()
  expect put_off.bring_back([first], at(31)) == [first]
  expect put_off.back_at(first) is none and put_off.next_return() is none
  expect put_off.bring_back([first], at(32)).is_empty()
}

test "a prompt is only put off if it will be back with a minute to spare" {
  (now, back) = each<(Moment, Moment?)>((at(89), at(119)), (at(89) + 1ms, none), (at(121), none))
  var put_off = PutOff()
  first = came(0, 0, now)
  expect put_off.add(first, now) == (back is not none)
  expect put_off.next_return() == back
}

test "a prompt that was answered, was canceled, has closed or has gone isn't called for" {
  first = came(0, 0, at(1))
  var put_off = PutOff()
  expect put_off.add(first, at(1))
  match each(0..4) {
    0 => expect put_off.bring_back([came(0, 0, at(31), is_answered: true)], at(31)).is_empty()
    1 => put_off.cancel(first)
    2 => expect put_off.bring_back([came(0, 0, at(121))], at(121)).is_empty()
    else => expect put_off.bring_back([came(0, 5, at(31))], at(31)).is_empty()
  }

  expect put_off.next_return() is none
}

test "an answer ends the wait, even if it's taken back" {
  first = came(0, 0, at(1))
  var put_off = PutOff()
  expect put_off.add(first, at(1))
  expect put_off.bring_back([came(0, 0, at(8), is_answered: true)], at(8)).is_empty()
  expect put_off.back_at(first) is none and put_off.bring_back([first], at(31)).is_empty()
}

test "only the prompts that will have closed by a moment are found to be missed by it" {
  var put_off = PutOff()
  expect put_off.add(came(1, 20, at(21)), at(21)) and put_off.add(came(0, 0, at(25)), at(25))
  expect put_off.first_return_missed_by(at(120)) is none
  expect put_off.first_return_missed_by(at(121)) == at(55)
  expect put_off.first_return_missed_by(at(141)) == at(51)
}

test "two prompts at one moment are put off separately, and can come back together" {
  (first, second) = (came(0, 0, at(1)), came(1, 0, at(1)))
  var put_off = PutOff()
  expect put_off.add(second, at(1)) and put_off.back_at(first) is none
  expect put_off.add(first, at(3)) and put_off.back_at(second) == at(31)
  expect put_off.bring_back([first, second], at(40)) == [first, second]
}
