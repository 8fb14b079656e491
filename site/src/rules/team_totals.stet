// The people who are counted for a period, and what they add up to. Activities are matched by their
// names' keys, which ignore case.
import time { YearMonth }
import unicode
import ./margin { Spread }
import ./mean { Term, is_mean_of, mean_percent }
import ./tally { Share, Tally }
import ./team_file { TeamFile }
import ./totals { Totals }

// `is_common` is whether everyone who's counted uses it.
pub data TeamActivity { key name_key: Text, name: Text, is_common: Bool }

pub data Headcount { counted: Size, left_out: List<Text> }

// One person's month. `name_keys` has an entry for each of their activities.
pub data PersonMonth { week: Int, name_keys: List<Text>, totals: Totals }

pub fn having(files: [TeamFile], months: [YearMonth]) -> List<TeamFile> {
  files.filter(file => has_all(file, months))
}

pub fn has_all(file: TeamFile, months: [YearMonth]) -> Bool {
  claim result == every month in months {
    any totals in file.months { totals.month == month }
  }

  months.all(month => file.totals_in(month) is not none)
}

pub fn Headcount.of(files: [TeamFile], months: [YearMonth]) -> Headcount {
  // Nobody is left out in silence.
  claim result.counted == having(files, months).size
  claim result.counted + result.left_out.size == files.size
  claim every file in files { has_all(file, months) or result.left_out.has(file.name) }

  Headcount {
    counted: files.count(file => has_all(file, months)),
    left_out: files.filter(file => not has_all(file, months)).map(file => file.name),
  }
}

// Those that anyone offers, or named in these months. Each is spelled as by the first who does.
pub fn in_team_use(files: [TeamFile], months: [YearMonth]) -> List<TeamActivity> {
  var spellings = Map<Text, List<Text>>()
  for file in files {
    period = file.months.filter(totals => months.has(totals.month))
    for id, listed in file.activities {
      if listed.is_offered or period.any(totals => totals.weights[id] > 0) {
        spellings.get_or_insert(unicode.name_key(listed.name), []).push(listed.name)
      }
    }
  }

  spellings.map((name_key, names) => {
    TeamActivity { name_key, name: names[0], is_common: names.size == files.size }
  })
}

pub fn PersonMonth.of(file: TeamFile, month: YearMonth) -> PersonMonth {
  claim result.week == file.week_minutes and result.name_keys == name_keys_of(file)
  claim file.totals_in(month) == result.totals

  PersonMonth {
    week: file.week_minutes,
    name_keys: file.activities.map(listed => unicode.name_key(listed.name)),
    totals: file.totals_in(month) else panic("only those who have a month are counted in it"),
  }
}

pub spec fn name_keys_of(file: TeamFile) -> List<Text> {
  file.activities.map(listed => unicode.name_key(listed.name))
}

// An activity that isn't on someone's list has none of their answers.
pub spec fn weight_on(totals: Totals, id: Size?) -> Int {
  if id is some(at) and at < totals.weights.size { totals.weights[at] } else { 0 }
}

pub fn PersonMonth.tally(self, name_key: Str) -> Tally {
  named = if @name_keys.find(name_key) is some(id) { @totals.weights[id] } else { 0 }
  Tally { named, other: @totals.weights.sum() - named, missed: @totals.missed_weight }
}

fn PersonMonth.spread(self, name_key: Str) -> Spread {
  named = if @name_keys.find(name_key) is some(id) { @totals.squares[id] } else { 0 }
  Spread.scaled(@tally(name_key), named, @totals.squares.sum() - named, @week)
}

pub fn PersonMonth.share_term(self, name_key: Str) -> Term {
  tally = @tally(name_key)
  Term { week: @week, part: tally.named, whole: tally.named + tally.other }
}

fn PersonMonth.least_term(self, name_key: Str) -> Term {
  tally = @tally(name_key)
  Term { week: @week, part: tally.named, whole: tally.named + tally.other + tally.missed }
}

fn PersonMonth.most_term(self, name_key: Str) -> Term {
  least = @least_term(name_key)
  Term { ..least, part: least.part + @totals.missed_weight }
}

pub fn team_share(people: [PersonMonth], name_key: Str) -> Share {
  claim is_team_share(result, people, name_key)

  // Each person's fraction is their own share, or an end of its range, and counts for their week.
  claim every person in people {
    (week, missed) = (person.week, person.totals.missed_weight)
    part = weight_on(person.totals, person.name_keys.find(name_key))
    whole = person.totals.weights.sum()
    person.share_term(name_key).has(week, part, whole)
      and person.least_term(name_key).has(week, part, whole + missed)
      and person.most_term(name_key).has(week, part + missed, whole + missed)
  }

  Share {
    percent: mean_percent(people.map(person => person.share_term(name_key))),
    least: mean_percent(people.map(person => person.least_term(name_key))),
    most: mean_percent(people.map(person => person.most_term(name_key))),
  }
}

pub spec fn is_team_share(share: Share, people: [PersonMonth], name_key: Str) -> Bool {
  is_mean_of(share.percent, people.map(person => person.share_term(name_key)))
    and is_mean_of(share.least, people.map(person => person.least_term(name_key)))
    and is_mean_of(share.most, people.map(person => person.most_term(name_key)))
}

pub fn team_spread(people: [PersonMonth], name_key: Str) -> Spread {
  Spread.pooled(people.map(person => person.spread(name_key)))
}
