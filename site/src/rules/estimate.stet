// An activity's share of the time, with both of the reasons to doubt it.
import ./asked { Asked }
import ./margin { Spread, in_points, usual_width }
import ./prompt { ActivityId }
import ./tally { Share, Tally }

pub data Estimate { tally: Tally, spread: Spread }

// It's none until some prompt has been answered with an activity.
pub fn Estimate.of(all: [Asked], activity: ActivityId) -> Estimate? {
  claim if result is some(estimate) { Tally.of(all, activity) == estimate.tally }

  Estimate { tally: try Tally.of(all, activity), spread: try Spread.of(all, activity) }
}

pub fn Estimate.share(self) -> Share { @tally.share() }

// In percentage points.
pub fn Estimate.margin(self) -> Size { in_points(@spread.margin(usual_width)) }
