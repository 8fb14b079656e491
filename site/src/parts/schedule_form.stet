import locale
import time { TimeOfDay }
import ../rules/day { PromptCount, max_prompts }
import ../rules/schedule { Schedule, Weekday, minutes_between, shortest_day }

pub view ScheduleForm(schedule: Schedule, submit_label: Str, on.save: Schedule) {
  var weekdays = schedule.weekdays
  var from: TimeOfDay? = schedule.from
  var to: TimeOfDay? = schedule.to
  var prompts: PromptCount = schedule.prompts
  var problem: Text? = none

  fn toggle(weekday: Weekday, is_worked: Bool) {
    @weekdays.retain(other => other != weekday)
    if is_worked { @weekdays.push(weekday) }
  }

  fn save() {
    (some(start), some(end)) = (@from, @to) else {
      @problem = "Give the times that you start and finish."
      return
    }

    if @weekdays.is_empty() {
      @problem = "Choose at least one working day."
    } else if minutes_between(start, end) < shortest_day {
      @problem = "Finish at least an hour after you start, on the same day."
    } else {
      @problem = none
      on.save(Schedule { weekdays: @weekdays.sorted(), from: start, to: end, prompts: @prompts })
    }
  }

  <form on.submit={save()}>
    <fieldset class="weekdays">
      <legend>"Working days"</legend>
      for weekday in 1..=7 {
        <label>
          <input
            type="checkbox"
            checked={@weekdays.has(Weekday(weekday))}
            on.change={toggle(weekday, checked)}
          />
          {locale.weekday_name(weekday, short: true)}
        </label>
      }
    </fieldset>
    <div class="hours">
      <label>"Start" <input type="time" value={edit @from}/></label>
      <label>"Finish" <input type="time" value={edit @to}/></label>
      <label>
        "Prompts a day"
        <select value={edit @prompts}>
          for count in 1..=max_prompts {
            <option value="{count}">"{count}"</option>
          }
        </select>
      </label>
    </div>
    if @problem is some(message) {
      <p class="alert danger" role="alert">{message}</p>
    }
    <footer><button class="primary">{submit_label}</button></footer>
  </form>
}
