// The questions that someone can put to their diary.
import time { YearMonth }
import ./prompt { ActivityId }

pub type Threshold = Int where 1 <= it <= 99, "Choose from 1 to 99."
pub type Precision = Int where 1 <= it <= 25, "Choose from 1 to 25."

pub type Test =
  | exceeds(percent: Threshold)
  | outweighs(rival: ActivityId)
  | changed_since(month: YearMonth)
  | known_within(points: Precision)

pub data Question { activity: ActivityId, test: Test }

pub fn Question.names_only_first(self, count: Size) -> Bool {
  @activity < count and (@test is not :outweighs(rival) or rival < count)
}

// The activities that it's about.
pub fn Question.named(self) -> List<ActivityId> {
  claim every id: ActivityId {
    result.has(id) == (id == @activity or @test == :outweighs(id))
  }

  if @test is :outweighs(rival) { [@activity, rival] } else { [@activity] }
}
