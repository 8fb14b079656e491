import locale
import ../answering
import ../rules/activities { Activities }
import ../rules/asked { Asked }
import ../rules/prompt { is_still_on_time, on_time_window, recall_window }
import ../rules/put_off { can_put_off }
import ../state
import ./activity_label { ActivityLabel }
import ./wording { prompt_text }

pub view PromptCard(asked: Asked, activities: Activities, is_compact: Bool) {
  live at = asked.prompt.at
  live is_on_time = is_still_on_time(@at, state.now)
  live can_wait = can_put_off(asked, state.now)
  live earlier = answering.needing_answer.size - 1

  <section class="prompt" class.compact={is_compact} aria-label="Prompt" key={asked.key()}>
    <div>
      <p class="eyebrow">"Chance picked {locale.moment_time(@at)}"</p>
      <h2 role="alert">{prompt_text(@at, state.now)}</h2>
    </div>
    <div class="choices">
      for position, activity in activities.offered() {
        <button
          class="plain"
          aria-label={activity.name}
          aria-keyshortcuts="{position + 1}"
          on.click={answering.respond(:reply(:doing(activity.id)))}
        >
          <ActivityLabel activity={activity}/>
          <kbd class="wide-only">"{position + 1}"</kbd>
        </button>
      }
    </div>
    <footer>
      <p class="deadline">
        if @is_on_time {
          "On time until {locale.moment_time(@at + on_time_window)}."
        } else {
          "This will count as late, or as missed after {locale.moment_time(@at + recall_window)}."
        }
        if not @can_wait { " It's too late to put it off." }
        if @earlier > 0 { " {@earlier} more waiting." }
      </p>
      <button
        class="plain"
        aria-keyshortcuts="0"
        on.click={answering.respond(:reply(:not_at_work))}
      >
        "Not at work"
      </button>
      if not @is_on_time {
        <button class="plain" on.click={answering.respond(:cant_remember)}>"Can't remember"</button>
      }
      // It's last, so that it stays under the pointer when an older prompt takes this one's place.
      <button class="plain" disabled={not @can_wait} on.click={answering.respond(:ask_later)}>
        "Ask me in 30 minutes"
      </button>
    </footer>
  </section>
}
