// One randomly chosen moment, and what became of the question that was asked at it.
import json { Json }

// An answer that comes after this is from memory, and is counted as late.
pub const on_time_window = 5m

// After this, nobody is trusted to remember what they were doing.
pub const recall_window = 2h

// A browser may wake a hidden tab only once a minute, so a call can be this late.
pub const longest_wake = 1m

// An activity's place in the diary's list, which never changes.
pub type ActivityId = Size

pub type Reply = doing(ActivityId) | not_at_work
pub data Answer { reply: Reply, at: Moment }

// A prompt is `waiting` while it can still be given an activity, and then ends as one of the last
// three.
pub type Status = upcoming | waiting | answered | late | missed

pub type Prompt { pub readonly at: Moment, pub readonly answer: Answer? = none }
  // No answer comes before its question, and no activity is named from a stale memory.
  claim if @answer is some(given) {
    @at <= given.at and (given.reply is :not_at_work or given.at - @at <= recall_window)
  }

pub Prompt is Json

pub fn Prompt.new(at: Moment) -> Prompt { Prompt { at } }

// Whether a prompt that came at `at` can still be answered on time.
pub fn is_still_on_time(at: Moment, now: Moment) -> Bool { now - at <= on_time_window }

pub fn Prompt.status(self, now: Moment) -> Status {
  claim (result is :answered) == (@answer is some(given) and given.at - @at <= 5m)
  claim (result is :late) == (@answer is some(given) and given.at - @at > 5m)
  claim (result is :missed) == (@answer is none and now - @at > 2h)
  claim (result is :upcoming) == (@answer is none and now < @at)

  match @answer {
    some(given) => if given.at - @at <= on_time_window { :answered } else { :late }
    none if now < @at => :upcoming
    none => if now - @at <= recall_window { :waiting } else { :missed }
  }
}

// People forget what they were doing, but not that they were away. So that reply has no deadline.
fn Prompt.is_in_time_for(self, reply: Reply, now: Moment) -> Bool {
  @at <= now and (reply is :not_at_work or now - @at <= recall_window)
}

pub spec fn Prompt.accepts(self, reply: Reply, now: Moment) -> Bool {
  match @status(now) {
    :waiting => true
    :missed => reply is :not_at_work
    else => false
  }
}

// Returns false if the prompt hasn't come, has closed, or already has an answer.
pub fn Prompt.give(edit self, reply: Reply, now: Moment) -> Bool {
  claim result == (old self).accepts(reply, now)
  claim @at == old @at
  claim @answer == if result { some(Answer { reply, at: now }) } else { old @answer }

  if @answer is not none or not @is_in_time_for(reply, now) { return false }
  @answer = Answer { reply, at: now }
  true
}

// An answer can be taken back for as long as it could be given.
pub fn Prompt.can_withdraw(self, now: Moment) -> Bool {
  claim result == match @answer?.reply {
    some(:doing(_)) => 0s <= now - @at <= 2h
    some(:not_at_work) => @at <= now
    none => false
  }

  @answer is some(given) and @is_in_time_for(given.reply, now)
}

pub fn Prompt.withdraw(edit self, now: Moment) {
  claim @at == old @at
  claim @answer == if (old self).can_withdraw(now) { none } else { old @answer }

  // Once a prompt has closed, the activity that was named stays for good.
  claim if old @answer?.reply is some(:doing(_)) and now - @at > 2h { @answer == old @answer }

  if @can_withdraw(now) { @answer = none }
}
