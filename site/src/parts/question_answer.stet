// A question's answer, or what it would take to get one.
import ../rules/activities { Activities }
import ../rules/asked { Asked }
import ../rules/day { max_prompts }
import ../rules/diary { Diary }
import ../rules/inquiry { Inquiry, Outlook, longest_wait }
import ../rules/offered { Basis }
import ../rules/pace { Pace }
import ../rules/question { Question }
import ../rules/schedule { Schedule }
import ../state
import ./activity_label { tint_of }
import ./forecast_chart { ForecastChart }
import ./list_notices { ComparisonWarning, OlderDiaryWarning, QuestionNotes }
import ./wording { month_text, points_text, signed, week_of_days }

pub fn question_text(question: Question, activities: Activities) -> Text {
  name = activities.name(question.activity)
  match question.test {
    :exceeds(percent) => "Do I spend more than {percent}% of my time on {name}?"
    :outweighs(rival) => "Do I spend more time on {name} than on {activities.name(rival)}?"
    :changed_since(month) => "Has my time on {name} changed since {month_text(month)}?"
    :known_within(points) => "What share goes on {name}, to within {points_text(points)}?"
  }
}

// The words that depend on whether a question is about one period, or a change between two.
data Wording {
  higher: Text,
  lower: Text,
  days_needed_in: Text = "",
  why_out_of_reach: Text? = none,
}

const period_wording = Wording { higher: "Yes", lower: "No, less" }

const change_wording = Wording {
  higher: "Yes, it has risen",
  lower: "Yes, it has fallen",
  days_needed_in: " in each period",
  why_out_of_reach: "The earlier month is over, so its own margin can't shrink.",
}

pub view QuestionAnswer(question: Question, diary: Diary) {
  if question.test is :changed_since(month) {
    <Answer question={question} diary={diary} wording={change_wording}/>
    <ComparisonWarning activities={diary.activities} first={month.first_day()} last={state.today}/>
  } else {
    <Answer question={question} diary={diary} wording={period_wording}/>
    <OlderDiaryWarning activities={diary.activities} all={state.all_asked} last={state.today}/>
  }
}

view Answer(question: Question, diary: Diary, wording: Wording) {
  live basis = Basis.of(question, diary.activities, state.all_asked)
  live found = Inquiry.of(@basis, diary.activities, diary.schedule)
  live pace = Pace.of(diary.schedule, @basis.prompts)

  <div class="answer tint-{tint_of(question.activity)}">
    if @found is some(inquiry) {
      outlook = inquiry.outlook(@pace)
      <div class="words">
        <p class="headline" class.settled={outlook is :settled}>
          {headline(inquiry, outlook, wording)}
        </p>
        <p class="evidence">{evidence(inquiry)}</p>
        if advice(inquiry, outlook, diary.schedule, @basis.prompts) is some(text) {
          <p class="advice muted">{text}</p>
        }
        if outlook is :out_of_reach and wording.why_out_of_reach is some(text) {
          <p class="muted">{text}</p>
        }
        <QuestionNotes basis={@basis} activities={diary.activities}/>
      </div>
      if outlook is :more_days(days) {
        <ForecastChart inquiry={inquiry} pace={@pace} days={days}/>
      }
    } else {
      <div class="words">
        <p class="headline">"Too early to say"</p>
        <p class="advice muted">
          "This needs answers on at least {week_of_days(diary.schedule)}{wording.days_needed_in}."
        </p>
        <QuestionNotes basis={@basis} activities={diary.activities}/>
      </div>
    }
  </div>
}

fn headline(inquiry: Inquiry, outlook: Outlook, wording: Wording) -> Text {
  match outlook {
    :settled => settled_text(inquiry, wording)
    :more_days(days) => "About {days.with_noun("more working day", "more working days")}"
    :blocked_by_missed => "Missed prompts are in the way"
    :out_of_reach => if inquiry.gap() is none { "Out of reach" } else { "Too close to call" }
    :retired => "Not settled"
  }
}

fn settled_text(inquiry: Inquiry, wording: Wording) -> Text {
  gap = inquiry.gap() else return "{inquiry.share.percent}%, give or take {inquiry.margin()}"
  if gap.verdict() is :higher { wording.higher } else { wording.lower }
}

fn evidence(inquiry: Inquiry) -> Text {
  share = inquiry.share
  (:tell_apart(base), some(gap)) = (inquiry.goal, inquiry.gap()) else {
    so_far = "So far it's {share.percent}% ± {inquiry.margin()}."
    return so_far + missed_text("{share.least}%", "{share.most}%")
  }

  so_far = "So far it's {share.percent}% against {base.percent}%, a difference of {signed(gap.points)} ± {gap.margin}."
  so_far + missed_text(signed(gap.least), signed(gap.most))
}

fn missed_text(least: Str, most: Str) -> Text {
  if least == most {
    ""
  } else {
    " Missed prompts could make that anything from {least} to {most}."
  }
}

fn advice(inquiry: Inquiry, outlook: Outlook, schedule: Schedule, counted: [Asked]) -> Text? {
  match outlook {
    :settled => "No more days are needed."
    :more_days(_) => "That's at {schedule.prompts.with_noun("prompt", "prompts")} a day, if the answers go on as they have.{faster_text(inquiry, schedule, counted)}"
    :blocked_by_missed =>
      "Without them, more days would settle it. With as many missed as so far, they won't."
    :out_of_reach =>
      "If the answers go on as they have, even {longest_wait} more working days won't settle it."
    :retired => none
  }
}

fn faster_text(inquiry: Inquiry, schedule: Schedule, counted: [Asked]) -> Text {
  if schedule.prompts == max_prompts { return "" }
  pace = Pace.of(Schedule { ..schedule, prompts: max_prompts }, counted)
  :more_days(days) = inquiry.outlook(pace) else return ""
  " At {max_prompts} a day, it would take about {days}."
}
