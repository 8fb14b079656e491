import messages
import ./notation { file_with }

with Intl = messages.English { offset: 0s }

fn file_from_diary(diary: Int, name: Str, minutes_later: Int = 0) -> TeamFile {
  file = file_with(name, [["03"]])
  TeamFile { ..file, fingerprint: "{diary}", made_at_ms: file.made_at_ms + 60_000 * minutes_later }
}

fn Team.names(self) -> List<Text> { @in_order().map(file => file.name) }

test "a diary's later file replaces its earlier one, and frees its old name" {
  var team = Team()
  team.add(file_from_diary(1, "Ann"))
  for _ in 0..2 { team.add(file_from_diary(1, "Ann B", minutes_later: 1)) }
  expect team.add(file_from_diary(1, "Ann")) fails Refusal.older("Ann B")
  expect team.add(file_from_diary(2, "ANN b")) fails Refusal.name_taken("Ann B")
  team.add(file_from_diary(2, "Ann"))
  expect team.add(file_from_diary(1, "ann", minutes_later: 2)) fails Refusal.name_taken("Ann")
  expect team.names() == ["Ann", "Ann B"]
}

test "a full team takes a later file, and a new person once one has left" {
  var team = Team()
  for diary in 1..=50 { team.add(file_from_diary(diary, "Person {diary}")) }
  expect team.add(file_from_diary(51, "Zoe")) fails Refusal.full
  team.add(file_from_diary(7, "Ann", minutes_later: 1))
  team.remove("8")
  team.add(file_from_diary(51, "Zoe"))
  expect team.files.size == 50 and team.names()[..3] == ["Ann", "Person 1", "Person 2"]
}

test "names are in alphabetical order, whatever their case or the order that they came in" {
  var team = Team()
  names: List<Text> = ["ann", "Ben", "cat", "Zoe"]
  for diary, name in each(names, names.reversed()) { team.add(file_from_diary(diary, name)) }
  expect team.names() == names
}

test "a saved team with a diary twice, or with impossible totals, can't be read" {
  ann = file_from_diary(1, "Ann")
  (second, is_good) = each(
    (file_from_diary(2, "Ben"), true),
    (file_from_diary(1, "Ben"), false),
    (TeamFile { ..file_from_diary(2, "Ben"), week_minutes: 0 }, false),
  )
  text = "\{\"files\":{json.encode([ann, second])}}"
  expect (json.try_decode<Team>(text) is not none) == is_good
}
