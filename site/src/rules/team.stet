// The team files that have been gathered, with one for each person.
import json { Json }
import locale
import time { YearMonth }
import unicode
import ./team_file { TeamFile }

pub const max_people = 50

pub type Refusal = older(name: Text) | name_taken(name: Text) | full

pub type Team { pub readonly files: List<TeamFile> = [] }
  claim @files.size <= max_people
  // No diary counts twice.
  // allow(slow-guard): There are at most 50 files.
  claim every later in 0..@files.size {
    every earlier in 0..later { @files[earlier].fingerprint != @files[later].fingerprint }
  }
  claim every file in @files { file.is_possible() }

pub Team is Json

fn is_same_diary(a: TeamFile, b: TeamFile) -> Bool { a.fingerprint == b.fingerprint }

fn is_same_name(a: TeamFile, b: TeamFile) -> Bool {
  unicode.name_key(a.name) == unicode.name_key(b.name)
}

pub fn Team.new() -> Team { Team {} }

pub fn Team.add(edit self, file: TeamFile) {
  require file.is_possible()

  spec others = old @files.filter(other => other.fingerprint != file.fingerprint)
  spec is_older = any own in old @files {
    own.fingerprint == file.fingerprint and file.made_at_ms < own.made_at_ms
  }

  spec is_taken = any other in others {
    unicode.name_key(other.name) == unicode.name_key(file.name)
  }

  claim fails == (is_older or is_taken or others.size >= 50)
  claim if fails { identical(self, old self) } else { @files == others + [file] }

  if @files.first_where(own => is_same_diary(own, file)) is some(present)
      and file.made_at_ms < present.made_at_ms {
    fail Refusal.older(present.name)
  }

  var kept = @files.filter(other => not is_same_diary(other, file))
  if kept.first_where(other => is_same_name(other, file)) is some(namesake) {
    fail Refusal.name_taken(namesake.name)
  }

  if kept.size >= max_people { fail Refusal.full }
  kept.push(file)
  @files = kept
}

pub fn Team.remove(edit self, fingerprint: Str) {
  claim @files == old @files.filter(file => file.fingerprint != fingerprint)

  @files.retain(file => file.fingerprint != fingerprint)
}

// By name, and never by the order in which they were added, even if two names sort alike.
pub fn Team.in_order(self) -> List<TeamFile> {
  claim is_permutation(result, @files)

  var files = @files.sorted_by(file => unicode.name_key(file.name))
  locale.sort_by(edit files, file => file.name)
  files
}

// The months that anyone has, with the earliest first.
pub fn Team.months(self) -> List<YearMonth> {
  var months = Set<YearMonth>()
  for file in @files {
    for totals in file.months { months.add(totals.month) }
  }

  months.keys().sorted()
}
