// Which prompts are still owed their first call. The clock can be set back, so it's not enough to
// know the latest moment that has had one.
import ./asked { Asked, PromptKey }
import ./prompt { longest_wake }

// A prompt up to `quiet_until` came before the page was opened, so a reload brings no call.
pub type Calls { quiet_until: Moment, done: Set<PromptKey> = Set() }

pub fn Calls.new(opened: Moment) -> Calls {
  claim every asked: Asked { result.owes(asked) == (asked.prompt.at > opened) }

  Calls { quiet_until: opened }
}

fn Calls.owes(self, asked: Asked) -> Bool {
  asked.prompt.at > @quiet_until and not @done.has(asked.key())
}

// Returns the prompts to call for, and takes them as called.
pub fn Calls.take_due(edit self, all: [Asked], now: Moment) -> List<Asked> {
  // A prompt that's still to come is owed a call, whatever the clock has shown before.
  claim every asked: Asked { asked.prompt.at <= now or @owes(asked) }

  // One that's owed a call gets it if it's waiting, however many are.
  claim every asked in all {
    not (old self).owes(asked) or asked.status is not :waiting or result.has(asked)
  }

  claim every asked in result { all.has(asked) and asked.prompt.answer is none }

  // A call or an answer settles it, so Undo brings no call.
  claim every asked in all {
    asked.prompt.at > now or asked.status is :missed or not @owes(asked)
  }

  // It stays settled, unless the clock goes back to before it came or before the page was opened.
  claim now < old @quiet_until or every asked: Asked {
    asked.prompt.at > now or (old self).owes(asked) or not (@owes(asked) or result.has(asked))
  }

  // The clock may have been set back at any time since the page last looked.
  if now < @quiet_until { @quiet_until = now - longest_wake }
  @done.retain(key => key.at <= now)
  owed = all.filter(asked => @owes(asked) and asked.status is not :missed)
  spec before = self
  for count, asked in owed {
    invariant @quiet_until == before.quiet_until
    invariant every key: PromptKey {
      @done.has(key)
        == (before.done.has(key)
          or (key.at <= now and any other in owed[..count] { other.key() == key }))
    }

    if asked.prompt.at <= now { @done.add(asked.key()) }
  }

  owed.filter(asked => asked.status is :waiting)
}
