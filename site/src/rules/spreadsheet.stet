// The diary as CSV, for someone who would rather do their own sums. The prompts and the notes are
// separate files, so that they can't be added up together by accident.
import csv
import ./activities { Activities }
import ./asked { Asked }
import ./diary { Note }

pub fn prompts_csv(all: [Asked], activities: Activities) -> Text {
  var out = csv.Writer.for_people(',')
  out.write_row([
    "date", "asked_at", "status", "answered_at", "at_work", "activity", "weight_minutes",
  ])
  for asked in all {
    answer = asked.prompt.answer
    out.write_row([
      "{asked.date}",
      "{asked.prompt.at}",
      asked.status.name,
      answer.map(given => "{given.at}") else "",
      if answer is none { "" } else if asked.is_away() { "no" } else { "yes" },
      if asked.activity() is some(id) { activities.name(id) } else { "" },
      asked.minutes().to_fixed(3),
    ])
  }

  out.take_text()
}

pub fn notes_csv(notes: [Note], activities: Activities) -> Text {
  var out = csv.Writer.for_people(',')
  out.write_row(["written_at", "activity", "note"])
  for note in notes {
    out.write_row(["{note.at}", activities.name(note.activity), note.text])
  }

  out.take_text()
}
