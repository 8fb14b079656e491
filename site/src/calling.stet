// Gets someone's attention for a prompt of their own, since its tab is seldom in front. A prompt
// has a call when it comes, and another each time that it returns from being put off.
import browser
import locale
import ./answering
import ./chime
import ./device_clock { DeviceClock }
import ./notifications
import ./own
import ./parts/wording { prompt_text }
import ./rules/asked { Asked }
import ./rules/calls { Calls }

type Occasion = arrived | returned

var first_calls = Calls(DeviceClock.now())

// The moment that the tab's title asks about.
pub live title_moment = answering.own_needing_answer.last()?.prompt.at

pub fn call_for_arrivals() {
  for asked in @first_calls.take_due(own.all_asked, own.now) {
    // A fast clock may have shown it once already, and it may have been set aside then.
    answering.take_up(asked)
    call(asked, :arrived)
  }
}

pub fn call_for_returns() {
  for asked in answering.bring_back() { call(asked, :returned) }
}

// The notification lasts while its prompt needs an answer. A first one also goes once another
// prompt takes over the title.
action call(asked: Asked, occasion: Occasion) {
  overlap if running

  chime.play_if_on()
  notification = notifications.show(
    prompt_text(asked.prompt.at, own.now),
    "Chance picked {locale.moment_time(asked.prompt.at)}.",
    tag_for(asked, occasion),
  ) else return

  in_title = @title_moment
  _ = await race(
    () => await notifications.focus_on_click(notification),
    () => await until not answering.own_needing_answer.has(asked)
      or (occasion is :arrived and @title_moment != in_title),
  )
  notification.close()
}

// A first call has the same tag in every tab, so that two tabs don't show one each. A return has a
// new one, since another tab may still show the first, and one with its tag would come silently.
fn tag_for(asked: Asked, occasion: Occasion) -> Text {
  match occasion {
    :arrived => "prompt-{asked.date}/{asked.index}-{asked.prompt.at.ms()}"
    :returned => "again-{asked.date}/{asked.index}-{DeviceClock.now().ms()}"
  }
}
