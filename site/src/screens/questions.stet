// Puts questions to the diary, and keeps those that are worth coming back to.
import time { YearMonth }
import widgets/tabs
import ../commands
import ../parts/question_answer { QuestionAnswer, question_text }
import ../parts/wording { month_text, week_of_days }
import ../rules/activities { Activities }
import ../rules/breakdown { in_use }
import ../rules/diary { Diary }
import ../rules/prompt { ActivityId }
import ../rules/question { Precision, Question, Test, Threshold }
import ../rules/schedule { Schedule }
import ../rules/trend { long_months }
import ../state

table Kind      | label: Str {
  exceeds       | "Limit"
  outweighs     | "Compare"
  changed_since | "Change"
  known_within  | "Precision"
}

pub view Questions(diary: Diary) {
  <h1>"How many more days?"</h1>
  <Asker diary={diary}/>
  if not diary.questions.is_empty() {
    <h2>"Questions that you're keeping"</h2>
    <div class="stack" tabindex="-1">
      for question in diary.questions key question {
        text = question_text(question, diary.activities)
        <section class="panel stack kept">
          <header>
            <h3>{text}</h3>
            <button
              class="link"
              aria-label="Drop: {text}"
              on.click={commands.drop_question(question)}
            >
              "Drop"
            </button>
          </header>
          <QuestionAnswer question={question} diary={diary}/>
        </section>
      }
    </div>
  }
  <p class="muted">
    "Questions are judged on the whole diary, though a limit, a comparison or a precision only counts the prompts that offered its activities. A forecast is rough, since it takes today's estimate for the truth. And if you check daily and stop at the first “Yes”, chance fools you more often than 1 time in 20, so wait out the days."
  </p>
}

view Asker(diary: Diary) {
  var kind = Kind.exceeds
  var activity: ActivityId = diary.activities.offered().first()?.id else 0
  var rival: ActivityId = diary.activities.offered().get(1)?.id else 1
  var percent: Threshold? = 20
  var points: Precision? = 3
  live months = past_months(diary.schedule)
  var month = @months.last()

  live test: Test? = match @kind {
    :exceeds => @percent.map(limit => Test.exceeds(limit))
    :outweighs => if @rival != @activity { Test.outweighs(@rival) } else { none }
    :changed_since => @month.map(since => Test.changed_since(since))
    :known_within => @points.map(within => Test.known_within(within))
  }

  // New hours in another tab can take the chosen month off the list.
  task follow_months {
    restart on @months

    if @month is some(chosen) and not @months.has(chosen) { @month = @months.last() }
  }

  <section class="panel stack asker">
    <tabs.Tabs
      id="kinds"
      aria-label="Kind of question"
      items={Kind.all}
      selected={@kind}
      on.select={@kind = value}
    >
      view label(choice) { {choice.label} }
    </tabs.Tabs>
    <tabs.Panel id="kinds" class="stack">
      <p class="sentence">
        match @kind {
          :exceeds => {
            "Do I spend more than "
            <input aria-label="Percent" inputmode="numeric" value={edit @percent}/>
            "% of my time on "
            <ActivitySelect label="Activity" activities={diary.activities} id={edit @activity}/>
          }
          :outweighs => {
            "Do I spend more time on "
            <ActivitySelect label="Activity" activities={diary.activities} id={edit @activity}/>
            " than on "
            <ActivitySelect label="Other activity" activities={diary.activities} id={edit @rival}/>
          }
          :changed_since => {
            "Has my time on "
            <ActivitySelect label="Activity" activities={diary.activities} id={edit @activity}/>
            " changed since "
            <select aria-label="Month" value={edit @month}>
              if @month is none { <option value="">"a month"</option> }
              for choice in @months key choice {
                <option value="{choice}">{month_text(choice)}</option>
              }
            </select>
          }
          :known_within => {
            "What share goes on "
            <ActivitySelect label="Activity" activities={diary.activities} id={edit @activity}/>
            ", to within "
            <input aria-label="Points" inputmode="numeric" value={edit @points}/>
            " points"
          }
        }
        "?"
      </p>
      if @test is some(chosen) {
        question = Question { activity: @activity, test: chosen }
        is_kept = diary.questions.has(question)
        <QuestionAnswer question={question} diary={diary}/>
        <div>
          <button disabled={is_kept} on.click={commands.keep_question(question)}>
            if is_kept { "Kept below" } else { "Keep this question" }
          </button>
        </div>
      } else {
        <p class="alert" role="status">{whats_missing(@kind, diary.schedule)}</p>
      }
    </tabs.Panel>
  </section>
}

fn whats_missing(kind: Kind, schedule: Schedule) -> Text {
  match kind {
    :exceeds => "Give a whole percentage from 1 to 99."
    :outweighs => "Choose two different activities."
    :changed_since =>
      "This needs a month that has ended, with answers on at least {week_of_days(schedule)}."
    :known_within => "Give a whole number of points from 1 to 25."
  }
}

fn past_months(schedule: Schedule) -> List<YearMonth> {
  long_months(state.all_asked, schedule).filter(month => month.last_day() < state.today)
}

view ActivitySelect(label: Str, activities: Activities, edit id: ActivityId) {
  <select aria-label={label} value={edit @id}>
    for activity in in_use(activities, state.all_asked) {
      <option value="{activity.id}">{activity.name}</option>
    }
  </select>
}
