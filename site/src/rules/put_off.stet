// The prompts that have been put off, and when each is due back.
import ./asked { Asked, PromptKey }
import ./prompt { longest_wake, recall_window }

pub const put_off_time = 30m

pub type PutOff { returns: Map<PromptKey, Moment> = Map() }
  // No prompt is put off until it's too late to answer.
  claim every key, due in @returns { due - key.at <= 119m }

spec fn is_same_prompt(a: Asked, b: Asked) -> Bool {
  a.date == b.date and a.index == b.index and a.prompt.at == b.prompt.at
}

spec fn keeps_others(before: PutOff, after: PutOff, asked: Asked) -> Bool {
  every other: Asked {
    is_same_prompt(other, asked) or after.back_at(other) == before.back_at(other)
  }
}

pub fn PutOff.new() -> PutOff {
  claim every asked: Asked { result.back_at(asked) is none }

  PutOff {}
}

pub fn PutOff.back_at(self, asked: Asked) -> Moment? {
  claim if result is not none { asked.prompt.answer is none }

  if asked.status is :waiting { @returns.get(asked.key()) } else { none }
}

// A prompt is missed after two hours whatever happens, so it has to be back before then, even in a
// tab that wakes late.
pub fn can_put_off(asked: Asked, now: Moment) -> Bool {
  asked.status is :waiting and now + put_off_time - asked.prompt.at <= recall_window - longest_wake
}

// Returns false if it's too late for that.
pub fn PutOff.add(edit self, asked: Asked, now: Moment) -> Bool {
  claim result == (asked.status is :waiting and now + 30m - asked.prompt.at <= 119m)
  claim if result { @back_at(asked) == now + 30m } else { identical(self, old self) }
  claim if result { asked.prompt.status(now + 30m) is not :missed }
  claim keeps_others(old self, self, asked)

  if not can_put_off(asked, now) { return false }
  @returns[asked.key()] = now + put_off_time
  true
}

pub fn PutOff.cancel(edit self, asked: Asked) {
  claim @back_at(asked) is none
  claim keeps_others(old self, self, asked)

  @returns.swap_remove(asked.key())
}

pub fn PutOff.next_return(self) -> Moment? {
  claim every asked: Asked {
    if @back_at(asked) is some(due) { result is some(next) and next <= due }
  }

  @returns.values().min()
}

// The earliest return of a prompt that will have closed by `moment`.
pub fn PutOff.first_return_missed_by(self, moment: Moment) -> Moment? {
  @returns.keys().filter(key => moment - key.at > recall_window).map(key => @returns[key]).min()
}

// Lets go of each prompt whose time has come, and returns those to call for. One that has been
// answered is let go of too, so that Undo doesn't put it off again.
pub fn PutOff.bring_back(edit self, all: [Asked], now: Moment) -> List<Asked> {
  claim every asked in all {
    result.has(asked) == ((old self).back_at(asked) is some(due) and due <= now)
  }

  // No prompt that has an answer is called for, and none stays away past its time.
  claim every asked in result { all.has(asked) and asked.prompt.answer is none }
  claim every asked: Asked {
    if @back_at(asked) is some(due) { due > now }
  }

  // Until its time, only an answer to that very prompt changes anything for it.
  claim every asked: Asked {
    is_kept = (old self).back_at(asked) is some(due) and due > now and every other in all {
      other.prompt.answer is none or not is_same_prompt(other, asked)
    }

    @back_at(asked) == if is_kept { (old self).back_at(asked) } else { none }
  }

  back = all.filter(asked => @back_at(asked) is some(due) and due <= now)
  @returns.retain((key, due) => due > now and not is_answered(key, all))
  back
}

fn is_answered(key: PromptKey, all: [Asked]) -> Bool {
  all.any(asked => asked.prompt.answer is not none and asked.key() == key)
}
