// Gets someone's attention when their own diary has a prompt, since its tab is seldom in front.
import browser
import locale
import ./answering
import ./chime
import ./device_clock { DeviceClock }
import ./notifications
import ./own
import ./parts/wording { prompt_text }
import ./rules/asked { Asked }
import ./rules/calls { Calls }
import ./state

var calls = Calls(DeviceClock.now())

// The person's own prompts that need an answer, even while the example is on show.
live waiting = own.all_asked.filter(asked => answering.needs_answer(asked, state.own_put_off))

pub live calling = @waiting.last()?.prompt.at

task announce {
  restart on own.now, own.all_asked

  for asked in @calls.take_due(own.all_asked, own.now) {
    answering.start_afresh(asked)
    call(asked)
  }
}

// The notification lasts while its prompt needs an answer, until another takes over the title.
action call(asked: Asked) {
  overlap if running

  chime.play_if_on()
  notification =
    notify(asked.prompt.at, "prompt-{asked.date}/{asked.index}-{asked.prompt.at.ms()}") else return
  newest = @calling
  _ = await race(
    () => await notifications.focus_on_click(notification),
    () => await until @calling != newest or not @waiting.has(asked),
  )
  notification.close()
}

// Each prompt that comes back has a notification of its own, so that it takes no other's place.
pub action call_again(back: Asked) {
  overlap if running

  chime.play_if_on()

  // Another tab may still show the first notification, and one with its tag would come silently.
  notification =
    notify(back.prompt.at, "again-{back.date}/{back.index}-{DeviceClock.now().ms()}") else return
  _ = await race(
    () => await notifications.focus_on_click(notification),
    () => await until not @waiting.has(back),
  )
  notification.close()
}

// The tag keeps two open tabs from showing one each.
fn notify(at: Moment, tag: Str) -> Notification? {
  notifications.show(prompt_text(at, own.now), "Chance picked {locale.moment_time(at)}.", tag)
}
