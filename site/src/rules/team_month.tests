import messages
import ./activities { Activities }
import ./notation { file_with, march_1 }

with Intl = messages.English { offset: 0s }

fn march(files: [TeamFile]) -> TeamMonth { TeamMonth.of(files, march_1.year_month()) }

fn TeamMonth.activity(self, name_key: Str) -> TeamActivity? {
  @slices.first_where(slice => slice.activity.name_key == name_key)?.activity
}

test "activities are matched by name, wherever they are in each list" {
  var swapped = Activities.usual()
  swapped.rename(0, "Spare")
  swapped.rename(3, "analysis")
  swapped.rename(0, "MEETINGS")
  month = march([file_with("Ann", [["0003"]]), file_with("Ben", [["3333"]], activities: swapped)])
  expect month.slices.size == 8 and month.slices.all(slice => slice.activity.is_common)
  expect month.slices[..2].map(slice => (slice.activity.name, slice.share.percent))
    == [("Analysis", 88), ("Meetings", 13)]
}

test "a retired activity is only used by someone who named it that month" {
  var retired = Activities.usual()
  retired.rename(1, "DATA CLEANING")
  retired.set_offered(1, false, march_1.start_of_day())
  (ann, ben) =
    (file_with("Ann", [["0"], ["1"]], activities: retired), file_with("Ben", [["0"], ["0"]]))
  expect march([ann]).activity("data cleaning") is none
  expect march([ann, ben]).activity("data cleaning")
    == TeamActivity { name_key: "data cleaning", name: "Data cleaning", is_common: false }
  expect TeamMonth.of([ann, ben], ann.months[1].month).activity("data cleaning")
    == TeamActivity { name_key: "data cleaning", name: "DATA CLEANING", is_common: true }
}

test "someone who isn't counted adds no row, spelling or prompt" {
  var longer = Activities.usual()
  longer.rename(0, "ANALYSIS")
  longer.add("Training", march_1.start_of_day())
  (ann, ben) = (file_with("Ann", [[], ["8x"]], activities: longer), file_with("Ben", [["0x"]]))
  expect march([ann, ben])
    == TeamMonth { ..march([ben]), headcount: Headcount { counted: 1, left_out: ["Ann"] } }
  expect march([ann]).slices.is_empty()
}

test "misses could have been an activity that isn't on that person's list" {
  var longer = Activities.usual()
  longer.add("Training", march_1.start_of_day())
  month = march([file_with("Ann", [["0x"]]), file_with("Ben", [["8"]], activities: longer)])
  expect month.slices.first_where(slice => slice.activity.name == "Training")?.share
    == Share { percent: 50, least: 50, most: 75 }
}
