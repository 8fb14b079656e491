// How each activity's share of the team's week has moved from one month to another.
import time { YearMonth }
import ./gap { Gap }
import ./margin { in_points, margin_across, width_for }
import ./mean { like_terms_have_one_mean }
import ./tally { Share }
import ./team_file { TeamFile }
import ./team_totals {
  Headcount, PersonMonth, TeamActivity, having, in_team_use, is_team_share, name_keys_of,
  team_share, team_spread, weight_on,
}
import ./totals { Totals }

pub data TeamChange { activity: TeamActivity, before: Share, after: Share, gap: Gap }

pub data TeamComparison { headcount: Headcount, changes: List<TeamChange>, has_list_changed: Bool }

// The files are in alphabetical order. There are no changes if nobody has both months.
pub fn TeamComparison.of(
  files: [TeamFile],
  earlier: YearMonth,
  later: YearMonth,
) -> TeamComparison {
  spec both = having(files, [earlier, later])
  claim result.changes.map(change => change.activity) == in_team_use(both, [earlier, later])

  // The same people are on both sides.
  claim every change in result.changes {
    name_key = change.activity.name_key
    is_team_share(change.before, both.map(file => PersonMonth.of(file, earlier)), name_key)
      and is_team_share(change.after, both.map(file => PersonMonth.of(file, later)), name_key)
      and change.gap == Gap.of(change.after, change.before, change.gap.margin)
  }

  // If nobody's own share has changed, nor has the team's, whoever joined, left or answered more.
  claim every change in result.changes {
    if every file in both {
      has_same_share(file, earlier, later, change.activity.name_key)
    } {
      change.gap.points == 0
    }
  }

  present = having(files, [earlier, later])
  people_before = present.map(file => PersonMonth.of(file, earlier))
  people_after = present.map(file => PersonMonth.of(file, later))
  activities = in_team_use(present, [earlier, later])
  width = width_for(activities.size)
  TeamComparison {
    headcount: Headcount.of(files, [earlier, later]),
    changes: activities.map(activity => change_in(activity, people_before, people_after, width)),
    has_list_changed: present.any(file => {
      file.list_changes.any(month => earlier <= month <= later)
    }),
  }
}

fn change_in(
  activity: TeamActivity,
  earlier: [PersonMonth],
  later: [PersonMonth],
  width: F64,
) -> TeamChange {
  claim result.activity == activity
  claim is_team_share(result.before, earlier, activity.name_key)
  claim is_team_share(result.after, later, activity.name_key)
  claim result.gap == Gap.of(result.after, result.before, result.gap.margin)
  claim if are_alike(earlier, later, activity.name_key) { result.gap.points == 0 } by {
    like_terms_have_one_mean(
      earlier.map(person => person.share_term(activity.name_key)),
      later.map(person => person.share_term(activity.name_key)),
      result.before.percent,
      result.after.percent,
    )
  }

  name_key = activity.name_key
  (before, after) = (team_share(earlier, name_key), team_share(later, name_key))
  margin = margin_across(team_spread(earlier, name_key), team_spread(later, name_key), width)
  TeamChange { activity, before, after, gap: Gap.of(after, before, in_points(margin)) }
}

spec fn are_alike(earlier: [PersonMonth], later: [PersonMonth], name_key: Str) -> Bool {
  earlier.size == later.size and every i in 0..earlier.size {
    (before, after) = (earlier[i], later[i])
    before.week == after.week
      and is_same_share(before.totals, after.totals, before.name_keys.find(name_key))
      and before.name_keys == after.name_keys
  }
}

spec fn has_same_share(
  file: TeamFile,
  earlier: YearMonth,
  later: YearMonth,
  name_key: Str,
) -> Bool {
  before = file.totals_in(earlier) else return false
  after = file.totals_in(later) else return false
  is_same_share(before, after, name_keys_of(file).find(name_key))
}

// Compares one person's two exact shares, with their denominators multiplied out.
spec fn is_same_share(before: Totals, after: Totals, id: Size?) -> Bool {
  weight_on(before, id) * after.weights.sum() == weight_on(after, id) * before.weights.sum()
}
