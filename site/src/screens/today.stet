import icons { Icon }
import locale
import ../answering
import ../parts/alert_settings { NotifyButton }
import ../parts/correction { Correction }
import ../parts/day_strip { DayStrip }
import ../parts/notes { Notes }
import ../parts/outcome { AnswerLabel, StatusBadge }
import ../parts/prompt_card { PromptCard }
import ../rules/activities { Activities }
import ../rules/asked { Asked }
import ../rules/diary { Diary }
import ../state

pub view Today(diary: Diary) {
  live so_far = state.all_asked.filter(asked => asked.date == state.today)

  <h1>{locale.date(state.today, :full)}</h1>
  if answering.current is some(asked) {
    <PromptCard asked={asked} activities={diary.activities} is_compact={false}/>
  } else {
    <Quiet diary={diary}/>
  }
  <div class="halves">
    <section class="panel stack">
      <h2>"Chosen by chance"</h2>
      if diary.days.get(state.today) is some(day) {
        <DayStrip day={day} so_far={@so_far} now={state.now}/>
      }
      if @so_far.is_empty() {
        <p class="muted">"No prompt has come today."</p>
      } else {
        <ol class="asked" tabindex="-1">
          for asked in @so_far key asked.key() {
            <AskedRow asked={asked} activities={diary.activities}/>
          }
        </ol>
      }
    </section>
    <Notes diary={diary}/>
  </div>
  if state.all_asked.all(asked => asked.prompt.answer is none) {
    <WhatToExpect prompts={diary.schedule.prompts}/>
  }
}

// The first prompt may be hours away, so a new diary says what's coming.
view WhatToExpect(prompts: Int) {
  <ul class="points expect">
    <li>
      <h2>"Each day"</h2>
      <p>
        "Expect {prompts.with_noun("prompt", "prompts")}. Tap what you were doing just then, within five minutes if you can. After two hours, a prompt is missed."
      </p>
    </li>
    <li>
      <h2>"After a few weeks"</h2>
      <p>
        "The shape of your week shows through, and the margins of error narrow with every answer."
      </p>
    </li>
    <li>
      <h2>"After two months"</h2>
      <p>
        "You can see what has really changed. "
        <button class="link" on.click={state.open_example()}>"See it in an example"</button>
      </p>
    </li>
  </ul>
}

view Quiet(diary: Diary) {
  live is_working = diary.days.get(state.today) is some(day) and state.now < day.end()
  live returns = state.all_asked.filter_map(asked => answering.put_off.back_at(asked)).sorted()

  <section class="panel quiet">
    <Icon
      name={if @is_working or not @returns.is_empty() { icons.dices } else { icons.moon_star }}
    />
    <hgroup>
      if @is_working {
        <h2>"Carry on as usual"</h2>
        <p>
          "Keep this tab open. The next moment is a secret, so that it finds you as you really are."
        </p>
      } else if not @returns.is_empty() {
        <h2>"Keep this tab open"</h2>
        for position, back in @returns key position {
          <p>"A prompt that you put off is due back at {locale.moment_time(back)}."</p>
        }
      } else {
        <h2>"Off the clock"</h2>
        if diary.next_start(state.now) is some(start) {
          <p>
            "Prompts begin on {locale.moment_date(start, :full)}, some time after {locale.moment_time(start)}."
          </p>
        }
      }
    </hgroup>
    if not state.is_example { <NotifyButton/> }
  </section>
}

view AskedRow(asked: Asked, activities: Activities) {
  live time = locale.moment_time(asked.prompt.at)

  <li>
    <time>{@time}</time>
    if answering.put_off.back_at(asked) is some(back) {
      <span>"Back at {locale.moment_time(back)}"</span>
    } else {
      <AnswerLabel asked={asked} activities={activities}/>
    }
    <StatusBadge status={asked.status}/>
    <Correction asked={asked} when={@time}/>
  </li>
}
