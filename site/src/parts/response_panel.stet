// How a period's prompts went.
import locale
import time { Date }
import ../commands
import ../rules/asked { Asked, Response }
import ../state

// Older ones can be found by choosing their month.
const silent_days_shown = 10

pub view ResponsePanel(all: [Asked]) {
  live away = all.count(asked => asked.is_away())
  live silent = silent_days(all).reversed()

  <section class="panel stack">
    <ResponseCounts response={Response.of(all)}/>
    <p class="muted">
      "A late answer came after five minutes, and is used like any other."
      if @away > 0 {
        " The shares leave out {@away.with_noun("moment", "moments")} when you weren't at work."
      }
    </p>
    if not @silent.is_empty() {
      <p>
        "Every prompt was missed on these days. If you weren't working, say so, and they won't cloud the estimates."
      </p>
      <ul class="list" tabindex="-1">
        for date in @silent[..min(@silent.size, silent_days_shown)] key date {
          <li>
            <div>{locale.date(date, :full)}</div>
            <button
              class="link"
              aria-label="Not at work on {locale.date(date)}"
              on.click={commands.mark_away(all.filter(asked => asked.date == date))}
            >
              "Not at work"
            </button>
          </li>
        }
      </ul>
    }
  </section>
}

pub view ResponseCounts(response: Response) {
  <h2>"{response.total().with_noun("prompt", "prompts")}, all accounted for"</h2>
  <div class="split-bar" aria-hidden="true">
    <span class="on-time" style.flex-grow={response.answered}></span>
    <span class="late" style.flex-grow={response.late}></span>
    <span class="missed" style.flex-grow={response.missed}></span>
    <span style.flex-grow={response.waiting}></span>
  </div>
  <dl class="counts">
    <div>
      <dt><span class="dot on-time"></span>"Answered"</dt>
      <dd>{response.answered.with_commas()}</dd>
    </div>
    <div>
      <dt><span class="dot late"></span>"Late"</dt><dd>{response.late.with_commas()}</dd>
    </div>
    <div>
      <dt><span class="dot missed"></span>"Missed"</dt><dd>{response.missed.with_commas()}</dd>
    </div>
    if response.waiting > 0 {
      <div><dt>"Still waiting"</dt><dd>{response.waiting.with_commas()}</dd></div>
    }
  </dl>
}

// The days before today on which every prompt was missed.
fn silent_days(all: [Asked]) -> List<Date> {
  var is_silent = Map<Date, Bool>()
  for asked in all {
    edit so_far = is_silent.get_or_insert(asked.date, asked.date < state.today)
    so_far = so_far and asked.status is :missed
  }

  is_silent.keys().filter(date => is_silent[date])
}
