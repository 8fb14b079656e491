// Every activity's share of one month, for the whole team.
import time { YearMonth }
import ./asked { Response }
import ./margin { in_points, usual_width }
import ./tally { Share }
import ./team_file { TeamFile }
import ./team_totals {
  Headcount, PersonMonth, TeamActivity, having, in_team_use, is_team_share, team_share, team_spread,
}

pub data TeamSlice { activity: TeamActivity, share: Share, margin: Size, fraction: F64 }

// The largest slice comes first.
pub data TeamMonth { headcount: Headcount, slices: List<TeamSlice>, response: Response }

// The files are in alphabetical order.
pub fn TeamMonth.of(files: [TeamFile], month: YearMonth) -> TeamMonth {
  claim every slice in result.slices {
    is_team_share(
      slice.share,
      having(files, [month]).map(file => PersonMonth.of(file, month)),
      slice.activity.name_key,
    )
  }

  claim is_permutation(
    result.slices.map(slice => slice.activity),
    in_team_use(having(files, [month]), [month]),
  )

  present = having(files, [month])
  people = present.map(file => PersonMonth.of(file, month))
  var slices = List<TeamSlice>()
  for activity in in_team_use(present, [month]) {
    spread = team_spread(people, activity.name_key)
    slices.push(TeamSlice {
      activity,
      share: team_share(people, activity.name_key),
      margin: in_points(spread.margin(usual_width)),
      fraction: spread.fraction,
    })
  }

  slices.sort_by(slice => -slice.share.percent)
  TeamMonth {
    headcount: Headcount.of(files, [month]),
    slices,
    response: Response {
      answered: people.sum(person => person.totals.answered),
      late: people.sum(person => person.totals.late),
      missed: people.sum(person => person.totals.missed),
      waiting: 0,
    },
  }
}
