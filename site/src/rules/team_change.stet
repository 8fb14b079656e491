// How each activity's share of the team's week has moved from one month to another.
import time { YearMonth }
import ./counted {
  Counted, Headcount, TeamActivity, has_all, having, in_team_use, is_team_share, team_share, team_spread,
}
import ./gap { Gap }
import ./margin { in_points, margin_across, width_for }
import ./tally { Share }
import ./team_file { TeamFile }

pub data TeamChange { activity: TeamActivity, before: Share, after: Share, gap: Gap }

pub data Comparison { headcount: Headcount, changes: List<TeamChange>, has_list_changed: Bool }

// The files are in alphabetical order. There are no changes if nobody has both months.
pub fn Comparison.of(files: [TeamFile], earlier: YearMonth, later: YearMonth) -> Comparison {
  spec both = having(files, [earlier, later])
  claim result.changes.map(change => change.activity) == in_team_use(both, [earlier, later])

  // The same people are on both sides.
  claim every change in result.changes {
    name_key = change.activity.name_key
    is_team_share(change.before, both.map(file => Counted.of(file, earlier)), name_key)
      and is_team_share(change.after, both.map(file => Counted.of(file, later)), name_key)
      and change.gap == Gap.of(change.after, change.before, change.gap.margin)
  }

  present = having(files, [earlier, later])
  people_before = present.map(file => Counted.of(file, earlier))
  people_after = present.map(file => Counted.of(file, later))
  activities = in_team_use(present, [earlier, later])
  width = width_for(activities.size)
  Comparison {
    headcount: Headcount.of(files, [earlier, later]),
    changes: activities.map(activity => change_in(activity, people_before, people_after, width)),
    has_list_changed: present.any(file => {
      file.list_changes.any(month => earlier <= month <= later)
    }),
  }
}

fn change_in(activity: TeamActivity, earlier: [Counted], later: [Counted], width: F64) -> TeamChange {
  name_key = activity.name_key
  (before, after) = (team_share(earlier, name_key), team_share(later, name_key))
  margin = margin_across(team_spread(earlier, name_key), team_spread(later, name_key), width)
  TeamChange { activity, before, after, gap: Gap.of(after, before, in_points(margin)) }
}
