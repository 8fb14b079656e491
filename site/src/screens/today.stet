import locale
import ../answering
import ../parts/prompt_card { PromptCard }
import ../rules/diary { Diary }
import ../state

pub view Today(diary: Diary) {
  <h1>{locale.date(state.today, :full)}</h1>
  if answering.current is some(asked) {
    <PromptCard asked={asked} activities={diary.activities} is_compact={false}/>
  } else {
    <Quiet diary={diary}/>
  }
}

view Quiet(diary: Diary) {
  live is_working = diary.days.get(state.today) is some(day) and state.now < day.end()

  <section class="panel quiet">
    if @is_working {
      <h2>"Carry on as usual"</h2>
      <p>
        "Keep this tab open. The next moment is a secret, so that it finds you as you really are."
      </p>
    } else {
      <h2>"Off the clock"</h2>
      if diary.next_start(state.now) is some(start) {
        <p>
          "Prompts begin on {locale.moment_date(start, :full)}, some time after {locale.moment_time(start)}."
        </p>
      }
    }
  </section>
}
