// What the answers so far say about a question, and how many more days it would take to settle.
import ./activities { Activities }
import ./asked { Asked, after_month, in_month }
import ./change { change_width, is_gap_between }
import ./estimate { Estimate }
import ./gap { Gap }
import ./margin { Spread, in_points, margin_across, margin_between, usual_width }
import ./offered { Basis }
import ./pace { Pace }
import ./period { is_long_enough }
import ./question { Question }
import ./schedule { Schedule }
import ./tally { Percent, Share }

// That's about two years of work, which is longer than anyone would wait.
pub const longest_wait = 500

// Where a question's margin comes from.
type Evidence =
  | single(Spread)
  | rivals(Spread, Spread)
  | periods(earlier: Spread, later: Spread, width: F64)

pub type Goal = tell_apart(base: Share) | narrow_to(points: Size)

pub type Inquiry {
  pub readonly share: Share,
  pub readonly goal: Goal,
  evidence: Evidence,
  is_retired: Bool,
}

pub type Outlook =
  | settled
  | more_days(Size)
  | blocked_by_missed  // More days would settle it, were it not for the missed prompts.
  | out_of_reach
  | retired  // No more prompts will offer an activity that it's about.

// It's none until the periods that the question is about are each long enough.
pub fn Inquiry.of(basis: Basis, activities: Activities, schedule: Schedule) -> Inquiry? {
  claim (result is not none)
    == if basis.question.test is :changed_since(month) {
      is_long_enough(in_month(basis.prompts, month), schedule)
        and is_long_enough(after_month(basis.prompts, month), schedule)
    } else {
      is_long_enough(basis.prompts, schedule)
    }

  claim if result is some(inquiry) and inquiry.margin() returns margin {
    inquiry.is_about(basis.question, margin, activities, basis.prompts)
  }

  claim if result is some(inquiry) { inquiry.is_retired == not basis.retired.is_empty() }

  question = basis.question
  periods = periods_of(basis)
  if not periods.all(period => is_long_enough(period, schedule)) { return none }

  latest = periods[periods.size - 1]
  estimate = try Estimate.of(latest, question.activity)
  (goal, evidence): (Goal, Evidence) = match question.test {
    :known_within(points) => (:narrow_to(points), :single(estimate.spread))
    :exceeds(percent) => (:tell_apart(exactly(percent)), :single(estimate.spread))
    :outweighs(id) => {
      rival = try Estimate.of(latest, id)
      (:tell_apart(rival.share()), :rivals(estimate.spread, rival.spread))
    }
    :changed_since(_) => {
      before = try Estimate.of(periods[0], question.activity)
      width = change_width(activities, periods[0], latest)
      (:tell_apart(before.share()), :periods(before.spread, estimate.spread, width))
    }
  }

  Inquiry { share: estimate.share(), goal, evidence, is_retired: not basis.retired.is_empty() }
}

// A question about a change has two, which are its month and all that follows it.
fn periods_of(basis: Basis) -> List<List<Asked>> {
  if basis.question.test is :changed_since(month) {
    [in_month(basis.prompts, month), after_month(basis.prompts, month)]
  } else {
    [basis.prompts]
  }
}

// It compares what the question names, with the margin that suits that kind of comparison. For a
// change, those are the figures that Months would give for the same two periods.
spec fn Inquiry.is_about(
  self,
  question: Question,
  margin: Size,
  activities: Activities,
  all: [Asked],
) -> Bool {
  id = question.activity
  match question.test {
    :known_within(points) => Estimate.of(all, id) is some(whole)
      and @share == whole.share()
      and @goal == :narrow_to(points)
      and margin == whole.margin()
    :exceeds(limit) => Estimate.of(all, id) is some(whole)
      and @share == whole.share()
      and @goal == :tell_apart(Share { percent: limit, least: limit, most: limit })
      and margin == whole.margin()
    :outweighs(other) => Estimate.of(all, id) is some(whole)
      and Estimate.of(all, other) is some(rival)
      and @share == whole.share()
      and @goal == :tell_apart(rival.share())
      and margin == in_points(margin_between(whole.spread, rival.spread))
    :changed_since(month) => {
      (earlier, later) = (in_month(all, month), after_month(all, month))
      Estimate.of(earlier, id) is some(before)
        and @share == Estimate.of(later, id)?.share()
        and @goal == :tell_apart(before.share())
        and is_gap_between(Gap.of(@share, before.share(), margin), activities, earlier, later, id)
    }
  }
}

fn exactly(percent: Percent) -> Share { Share { percent, least: percent, most: percent } }

// The margin as a fraction, if `days` more went as those so far have.
pub fn Inquiry.margin_after(self, days: Size, pace: Pace) -> F64 {
  @evidence.with_more(F64(days) * pace.answers_a_day(), pace.minutes_each()).margin()
}

fn Evidence.with_more(self, answers: F64, minutes_each: F64) -> Evidence {
  match self {
    :single(spread) => :single(spread.with_more(answers, minutes_each))
    :rivals(first, second) =>
      :rivals(first.with_more(answers, minutes_each), second.with_more(answers, minutes_each))

    // The earlier month is over, so only the later period gains anything.
    :periods(earlier, later, width) =>
      :periods(earlier, later.with_more(answers, minutes_each), width)
  }
}

fn Evidence.margin(self) -> F64 {
  match self {
    :single(spread) => spread.margin(usual_width)
    :rivals(first, second) => margin_between(first, second)
    :periods(earlier, later, width) => margin_across(earlier, later, width)
  }
}

pub fn Inquiry.margin(self) -> Size { in_points(@evidence.margin()) }

// It's none for a question that isn't about a difference.
pub fn Inquiry.gap(self) -> Gap? {
  claim (result is none) == (@goal is :narrow_to(_))
  claim if @goal is :tell_apart(base) { result == Gap.of(@share, base, @margin()) }

  if @goal is :tell_apart(base) { Gap.of(@share, base, @margin()) } else { none }
}

// The widest margin that would settle the question. It's under 1 if no margin would.
pub fn Inquiry.margin_needed(self) -> Int {
  claim if @goal is :narrow_to(points) { result == points }
  claim if @goal is :tell_apart(base) {
    every margin: Size {
      Gap.of(@share, base, margin).verdict().is_real() == (margin <= result)
    }
  }

  match @goal {
    :narrow_to(points) => points
    :tell_apart(base) => max(@share.least - base.most, base.least - @share.most) - 1
  }
}

pub fn Inquiry.outlook(self, pace: Pace) -> Outlook {
  claim if @gap() is some(gap) { (result is :settled) == gap.verdict().is_real() }
  claim if @goal is :narrow_to(points) { (result is :settled) == (@margin() <= points) }
  claim if result is :more_days(days) { @days_to_reach(@margin_needed(), pace) == days }

  // Nobody is told to wait for answers that can't come, and only then is there no forecast.
  claim (result is :retired) == (@is_retired and result is not :settled)

  // Nobody is told to give up on a question that some number of days would settle.
  claim if result is :blocked_by_missed | :out_of_reach {
    @days_to_reach(@margin_needed(), pace) is none
  }

  // Missed prompts are blamed just when the difference alone would clear the margin, now or later.
  claim if result is :blocked_by_missed | :out_of_reach {
    (result is :blocked_by_missed)
      == (@gap() is some(gap)
        and (gap.points.abs() > @margin()
          or @days_to_reach(gap.points.abs() - 1, pace) is not none))
  }

  claim if result is :blocked_by_missed { @gap() is some(gap) and gap.least < gap.most }

  if @margin() <= @margin_needed() { return :settled }
  if @is_retired { return :retired }
  if @days_to_reach(@margin_needed(), pace) is some(days) { return :more_days(days) }
  if @gap() is some(gap) {
    leeway = gap.points.abs() - 1
    if @margin() <= leeway or @days_to_reach(leeway, pace) is not none { return :blocked_by_missed }
  }

  :out_of_reach
}

// A few days at a light rate can widen a margin before they narrow it, so this tries each in turn.
fn Inquiry.days_to_reach(self, points: Int, pace: Pace) -> Size? {
  claim if result is some(days) { days >= 1 and in_points(@margin_after(days, pace)) <= points }
  claim every fewer in 1..(result else longest_wait + 1) {
    in_points(@margin_after(fewer, pace)) > points
  }

  for days in 1..=longest_wait {
    if in_points(@margin_after(days, pace)) <= points { return days }
  }

  none
}
