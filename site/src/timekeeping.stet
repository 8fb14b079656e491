// When the page looks at the clock, and what it then sets going.
import ./answering
import ./calling
import ./own

const tick_length = 30s

task keep_time {
  restart on own.diary

  loop {
    tick()
    next_tick = own.now + tick_length
    next_prompt = own.diary?.next_prompt(own.now) else next_tick
    next_return = answering.own_next_return else next_tick
    await sleep(min(min(next_prompt, next_return), next_tick) - own.now)
  }
}

// A browser holds back the timers of a tab that's hidden or asleep.
task tick_on_waking {
  loop {
    await Window.wait_for(["focus", "visibilitychange"])
    tick()
  }
}

// A tap reads the clock too, so a prompt can arrive between two ticks. This comes after keep_time,
// so that a diary from another tab is judged by the present time.
task watch_for_arrivals {
  restart on own.now, own.all_asked

  calling.call_for_arrivals()
}

fn tick() {
  asked_before = own.all_asked.size
  own.read_clock()
  own.retry_saves()
  own.draw_due_days()

  // A tab that was frozen may not have heard of an answer, and mustn't call for that prompt.
  is_return_due = answering.own_next_return is some(due) and due <= own.now
  if is_return_due or own.all_asked.size != asked_before { own.read_diary_again() }
  calling.call_for_returns()
}
