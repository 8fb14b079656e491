// A question's answer, or what it would take to get one.
import ../rules/activities { Activities, Activity }
import ../rules/asked { Asked }
import ../rules/day { max_prompts }
import ../rules/diary { Diary }
import ../rules/inquiry { Inquiry, Outlook, longest_wait }
import ../rules/offered { Basis }
import ../rules/pace { Pace }
import ../rules/question { Question }
import ../rules/schedule { Schedule }
import ../state
import ./activity_label { tint_of }
import ./forecast_chart { ForecastChart }
import ./list_warning { ListWarning, UnnamedChangeWarning }
import ./wording { month_text, points_text, signed, week_of_days }

pub fn question_text(question: Question, activities: Activities) -> Text {
  name = activities.name(question.activity)
  match question.test {
    :exceeds(percent) => "Do I spend more than {percent}% of my time on {name}?"
    :outweighs(rival) => "Do I spend more time on {name} than on {activities.name(rival)}?"
    :changed_since(month) => "Has my time on {name} changed since {month_text(month)}?"
    :known_within(points) => "What share goes on {name}, to within {points_text(points)}?"
  }
}

pub view QuestionAnswer(question: Question, diary: Diary) {
  live basis = Basis.of(question, diary.activities, state.all_asked)
  live found = Inquiry.of(@basis, diary.activities, diary.schedule)
  live pace = Pace.of(diary.schedule, @basis.prompts)

  <div class="answer tint-{tint_of(question.activity)}">
    if @found is some(inquiry) {
      outlook = inquiry.outlook(@pace)
      <div class="words">
        <p class="headline" class.settled={outlook is :settled}>
          {headline(question, inquiry, outlook)}
        </p>
        <p class="evidence">{evidence(inquiry)}</p>
        if advice(inquiry, outlook, diary.schedule, @basis.prompts) is some(text) {
          <p class="advice muted">{text}</p>
        }
        if question.test is :changed_since(_) and outlook is :out_of_reach {
          <p class="muted">"The earlier month is over, so its own margin can't shrink."</p>
        }
        <ListNotes basis={@basis} activities={diary.activities}/>
      </div>
      if outlook is :more_days(days) {
        <ForecastChart inquiry={inquiry} pace={@pace} days={days}/>
      }
    } else {
      <div class="words">
        <p class="headline">"Too early to say"</p>
        <p class="advice muted">
          "This needs answers on at least {week_of_days(diary.schedule)}"
          if question.test is :changed_since(_) { " in each period." } else { "." }
        </p>
        <ListNotes basis={@basis} activities={diary.activities}/>
      </div>
    }
  </div>
  if question.test is :changed_since(month) {
    <ListWarning activities={diary.activities} first={month.first_day()} last={state.today}/>
  } else {
    <UnnamedChangeWarning activities={diary.activities} all={state.all_asked} last={state.today}/>
  }
}

// What changes to the list mean for a question.
view ListNotes(basis: Basis, activities: Activities) {
  if retired_text(basis.retired) is some(text) { <p class="muted">{text}</p> }
  if basis.left_out > 0 {
    count = basis.prompts.size
    names = basis.not_always_offered.map(id => activities.name(id))
    both = if names.size > 1 { "both " } else { "" }
    <p class="muted">
      "{count.with_noun("prompt counts", "prompts count")}, out of {(count + basis.left_out).with_commas()}, since the others didn't offer {both}{names.join(" and ")}."
    </p>
  }
}

fn retired_text(retired: [Activity]) -> Text? {
  names = retired.map(activity => activity.name)
  if names.is_empty() { return none }
  (verb, pronoun) = if names.size == 1 { ("is", "it") } else { ("are", "them") }
  "{names.join(" and ")} {verb} retired, so there's no forecast. No new prompt will offer {pronoun}."
}

fn headline(question: Question, inquiry: Inquiry, outlook: Outlook) -> Text {
  match outlook {
    :settled => settled_text(question, inquiry)
    :more_days(days) => "About {days.with_noun("more working day", "more working days")}"
    :blocked_by_missed => "Missed prompts are in the way"
    :out_of_reach => if inquiry.gap() is none { "Out of reach" } else { "Too close to call" }
    :retired => "Not settled"
  }
}

fn settled_text(question: Question, inquiry: Inquiry) -> Text {
  gap = inquiry.gap() else return "{inquiry.share.percent}%, give or take {inquiry.margin()}"
  is_higher = gap.verdict() is :higher
  if question.test is :changed_since(_) {
    return if is_higher { "Yes, it has risen" } else { "Yes, it has fallen" }
  }

  if is_higher { "Yes" } else { "No, less" }
}

fn evidence(inquiry: Inquiry) -> Text {
  share = inquiry.share
  (:tell_apart(base), some(gap)) = (inquiry.goal, inquiry.gap()) else {
    so_far = "So far it's {share.percent}% ± {inquiry.margin()}."
    return so_far + missed_text("{share.least}%", "{share.most}%")
  }

  so_far = "So far it's {share.percent}% against {base.percent}%, a difference of {signed(gap.points)} ± {gap.margin}."
  so_far + missed_text(signed(gap.least), signed(gap.most))
}

fn missed_text(least: Str, most: Str) -> Text {
  if least == most {
    ""
  } else {
    " Missed prompts could make that anything from {least} to {most}."
  }
}

fn advice(inquiry: Inquiry, outlook: Outlook, schedule: Schedule, counted: [Asked]) -> Text? {
  match outlook {
    :settled => "No more days are needed."
    :more_days(_) => "That's at {schedule.prompts.with_noun("prompt", "prompts")} a day, if the answers go on as they have.{faster_text(inquiry, schedule, counted)}"
    :blocked_by_missed =>
      "Without them, more days would settle it. With as many missed as so far, they won't."
    :out_of_reach =>
      "If the answers go on as they have, even {longest_wait} more working days won't settle it."
    :retired => none
  }
}

fn faster_text(inquiry: Inquiry, schedule: Schedule, counted: [Asked]) -> Text {
  if schedule.prompts == max_prompts { return "" }
  pace = Pace.of(Schedule { ..schedule, prompts: max_prompts }, counted)
  :more_days(days) = inquiry.outlook(pace) else return ""
  " At {max_prompts} a day, it would take about {days}."
}
