// Keeps a diary through random changes to its list, beside a model that looks at each prompt's
// card.
import messages
import ./asked { asked_by }
import ./diary { Diary }
import ./inquiry { inquire }
import ./notation { march_1, one_day_week }
import ./pace { Pace }
import ./question { Test }
import ./schedule { Schedule, office_hours }

with Intl = messages.English { offset: 0s }

// Toggling the one that isn't on the list yet adds it.
table Choice | id: Size {
  analysis   | 0
  meetings   | 3
  training   | 8
}

type Ending = name(Choice) | not_at_work | miss
data Step { toggled_before: Choice?, toggled_while_waiting: Choice?, ending: Ending }
type Steps = List<Step> where it.size <= 24

// `card` has the activities that were there both when the prompt came and when one was chosen.
data Seen { card: List<ActivityId>, named: ActivityId?, is_missed: Bool }

fn toggle(edit diary: Diary, choice: Choice?, now: Moment) {
  id = choice?.id else return
  if diary.activities.all.get(id) is some(found) {
    diary.set_offered(id, not found.is_offered, now)
  } else {
    diary.add_activity("Training", now)
  }
}

fn on_card(diary: Diary) -> List<ActivityId> { diary.activities.offered().map(one => one.id) }

// There's one prompt a day, so they all weigh the same.
fn live_through(edit diary: Diary, steps: [Step]) -> List<Seen> {
  var seen = List<Seen>()
  for day, step in steps {
    date = march_1.with_day(day + 1)
    diary.catch_up(date.start_of_day() + 9h)
    at = diary.days[date].prompts[0].at
    toggle(edit diary, step.toggled_before, at - 1s)
    var one = Seen { card: on_card(diary), named: none, is_missed: step.ending is :miss }
    toggle(edit diary, step.toggled_while_waiting, at + 1s)
    if step.ending is :not_at_work { diary.answer(date, 0, :not_at_work, at + 2s) }
    if step.ending is :name(choice) {
      id = if on_card(diary).has(choice.id) { choice.id } else { 7 }
      diary.answer(date, 0, :doing(id), at + 2s)
      one.named = id
      one.card.retain(other => on_card(diary).has(other))
    }

    seen.push(one)
  }

  seen
}

fn percent(part: Int, whole: Int) -> Int { (200 * part + whole) / (2 * whole) }

test "a question is judged by just the prompts that offered its activities" (steps: Steps) {
  daily = Schedule { ..office_hours, weekdays: [1, 2, 3, 4, 5, 6, 7], prompts: 1 }
  two_days = Schedule { ..one_day_week, weekdays: [1, 2] }
  var diary = Diary(1, daily, march_1.start_of_day())
  seen = live_through(edit diary, steps)
  all = asked_by(diary.days, march_1.with_day(31).start_of_day())
  for choice in Choice.all.filter(choice => choice.id < diary.activities.all.size) {
    for test in [Test.exceeds(20), :known_within(10), :outweighs(3)] {
      ids: List<ActivityId> = if test is :outweighs(rival) {
        [choice.id, rival]
      } else {
        [choice.id]
      }

      counted = seen.filter(one => ids.all(id => one.card.has(id)))
      answers = counted.count(one => one.named is not none)
      named = counted.count(one => one.named == choice.id)
      missed = counted.count(one => one.is_missed)

      found = inquire(Question { activity: choice.id, test }, diary.activities, two_days, all)
      expect (found is not none) == (answers >= 2)
      inquiry = found else continue
      expect inquiry.share.percent == percent(named, answers)
      expect inquiry.share.least == percent(named, answers + missed)
      expect inquiry.share.most == percent(named + missed, answers + missed)

      // Nobody is told to wait for answers that can't come.
      if not ids.all(id => on_card(diary).has(id)) {
        expect inquiry.outlook(Pace.of(daily, all)) is not :more_days(_)
          | :blocked_by_missed
          | :out_of_reach
      }
    }
  }
}
