// The prompts that have been put off, and when each is due back.
import time { Date }
import ./asked { Asked }
import ./prompt { recall_window }

pub const put_off_time = 30m

// A browser may wake a hidden tab only once a minute, and the prompt has to be open when it does.
const longest_wake = 1m

// Two prompts can share a moment, and a restored diary can have another moment in the same place.
data Key { date: Date, index: Size, at: Moment }

fn key_of(asked: Asked) -> Key {
  Key { date: asked.date, index: asked.index, at: asked.prompt.at }
}

pub type PutOff { returns: Map<Key, Moment> = Map() }

pub fn PutOff.new() -> PutOff { PutOff {} }

pub fn PutOff.back_at(self, asked: Asked) -> Moment? {
  if asked.status is :waiting { @returns.get(key_of(asked)) } else { none }
}

// A prompt is missed after two hours whatever happens, so it has to be back before then.
pub fn can_put_off(asked: Asked, now: Moment) -> Bool {
  asked.status is :waiting and now + put_off_time - asked.prompt.at <= recall_window - longest_wake
}

// Returns false if it's too late for that.
pub fn PutOff.add(edit self, asked: Asked, now: Moment) -> Bool {
  if not can_put_off(asked, now) { return false }
  @returns[key_of(asked)] = now + put_off_time
  true
}

pub fn PutOff.cancel(edit self, asked: Asked) { @returns.swap_remove(key_of(asked)) }

pub fn PutOff.next_return(self) -> Moment? { @returns.values().min() }

// The earliest return of a prompt that will have closed by `moment`.
pub fn PutOff.first_return_missed_by(self, moment: Moment) -> Moment? {
  @returns.keys().filter(key => moment - key.at > recall_window).map(key => @returns[key]).min()
}

// Lets go of each prompt whose time has come, and returns those to call for. One that has been
// answered is let go of too, so that Undo doesn't put it off again.
pub fn PutOff.bring_back(edit self, all: [Asked], now: Moment) -> List<Asked> {
  back = all.filter(asked => @back_at(asked) is some(due) and due <= now)
  @returns.retain((key, due) => due > now and not is_answered(key, all))
  back
}

fn is_answered(key: Key, all: [Asked]) -> Bool {
  all.any(asked => asked.prompt.answer is not none and key_of(asked) == key)
}
