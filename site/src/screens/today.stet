import icons { Icon }
import locale
import ../answering
import ../parts/alert_settings { NotifyButton }
import ../parts/correction { Correction }
import ../parts/day_strip { DayStrip }
import ../parts/notes { Notes }
import ../parts/outcome { AnswerLabel, StatusBadge }
import ../parts/prompt_card { PromptCard }
import ../rules/activities { Activities }
import ../rules/asked { Asked }
import ../rules/diary { Diary }
import ../state

pub view Today(diary: Diary) {
  live so_far = state.all_asked.filter(asked => asked.date == state.today)

  <h1>{locale.date(state.today, :full)}</h1>
  if answering.current is some(asked) {
    <PromptCard asked={asked} activities={diary.activities} is_compact={false}/>
  } else {
    <Quiet diary={diary}/>
  }
  <div class="halves">
    <section class="panel stack">
      <h2>"Chosen by chance"</h2>
      if diary.days.get(state.today) is some(day) {
        <DayStrip day={day} so_far={@so_far} now={state.now}/>
      }
      if @so_far.is_empty() {
        <p class="muted">"No prompt has come today."</p>
      } else {
        <ol class="asked" tabindex="-1">
          for asked in @so_far key asked.id() {
            <AskedRow asked={asked} activities={diary.activities}/>
          }
        </ol>
      }
    </section>
    <Notes diary={diary}/>
  </div>
}

view Quiet(diary: Diary) {
  live is_working = diary.days.get(state.today) is some(day) and state.now < day.end()

  <section class="panel quiet">
    <Icon name={if @is_working { icons.dices } else { icons.moon_star }}/>
    <hgroup>
      if @is_working {
        <h2>"Carry on as usual"</h2>
        <p>
          "Keep this tab open. The next moment is a secret, so that it finds you as you really are."
        </p>
      } else {
        <h2>"Off the clock"</h2>
        if diary.next_start(state.now) is some(start) {
          <p>
            "Prompts begin on {locale.moment_date(start, :full)}, some time after {locale.moment_time(start)}."
          </p>
        }
      }
    </hgroup>
    if not state.is_example { <NotifyButton/> }
  </section>
}

view AskedRow(asked: Asked, activities: Activities) {
  live time = locale.moment_time(asked.prompt.at)

  <li>
    <time>{@time}</time>
    <AnswerLabel asked={asked} activities={activities}/>
    <StatusBadge status={asked.status}/>
    <Correction asked={asked} when={@time}/>
  </li>
}
