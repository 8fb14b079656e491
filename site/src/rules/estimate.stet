// An activity's share of the time, with both of the reasons to doubt it.
import ./asked { Asked }
import ./margin { Spread, in_points, usual_width }
import ./prompt { ActivityId }
import ./tally { Share, Tally, has_activity, is_share_of, is_tally_of }

pub data Estimate { tally: Tally, spread: Spread }

// It's none until some prompt has been answered with an activity.
pub fn Estimate.of(all: [Asked], activity: ActivityId) -> Estimate? {
  claim (result is none) == not has_activity(all)
  claim if result is some(estimate) { Tally.of(all, activity) == estimate.tally }
  claim if result is some(estimate) { estimate.is_of(all, activity) }

  Estimate { tally: try Tally.of(all, activity), spread: try Spread.of(all, activity) }
}

pub spec fn Estimate.is_of(self, all: [Asked], activity: ActivityId) -> Bool {
  is_tally_of(@tally, all, activity) and identical(Spread.of(all, activity), some(@spread))
}

pub fn Estimate.share(self) -> Share {
  // Claims about changes, charts and questions call this, and would share a slip in it.
  claim is_share_of(result, @tally)

  @tally.share()
}

// In percentage points.
pub fn Estimate.margin(self) -> Size { in_points(@spread.margin(usual_width)) }
