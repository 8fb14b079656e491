// Every prompt and every note, to check the estimates against or to take away.
import browser
import fields
import icons { Icon }
import locale
import extra/data_table { DataTable }
import ../commands
import ../parts/activity_label { ActivityLabel }
import ../parts/correction { Correction }
import ../parts/outcome { AnswerLabel, StatusBadge, answer_text, status_text }
import ../rules/activities { Activities }
import ../rules/asked { Asked }
import ../rules/diary { Diary, Note }
import ../rules/spreadsheet { notes_csv, prompts_csv }
import ../state

data PromptRow { position: Size, at: Moment, answer: Text, status: Text, minutes: F64 }
PromptRow is fields.Fields

data NoteRow { position: Size, id: Int, at: Moment, activity: Text, text: Text }
NoteRow is fields.Fields

pub view Record(diary: Diary) {
  <h1>"The record"</h1>
  <section class="panel stack prompts">
    <header class="title">
      <h2>"Chosen by chance"</h2>
      <button
        disabled={state.all_asked.is_empty()}
        on.click={Files.download(
          File([prompts_csv(state.all_asked, diary.activities)], "prompts.csv")
        )}
      >
        <Icon name={icons.download}/> "Prompts as CSV"
      </button>
    </header>
    <Prompts all={state.all_asked} activities={diary.activities}/>
  </section>
  <section class="panel stack volunteered">
    <header class="title">
      <hgroup><h2>"Volunteered"</h2><p>"None of these is in any estimate."</p></hgroup>
      <button
        disabled={diary.notes.is_empty()}
        on.click={Files.download(File([notes_csv(diary.notes, diary.activities)], "notes.csv"))}
      >
        <Icon name={icons.download}/> "Notes as CSV"
      </button>
    </header>
    <NoteTable notes={diary.notes} activities={diary.activities}/>
  </section>
}

view Prompts(all: [Asked], activities: Activities) {
  live rows = List.filled_by(all.size, position => PromptRow {
    position,
    at: all[position].prompt.at,
    answer: answer_text(all[position], activities),
    status: status_text(all[position].status),
    minutes: all[position].minutes(),
  })

  live columns = [
    data_table.column("at", "Moment", cell_class: "card-top"),
    data_table.column("answer", "Answer", filter: true),
    data_table.column("status", "Status", filter: true),
    data_table.column("minutes", "Stands for", searchable: false),
    data_table.actions_column("Corrections", width: 120),
  ]
  live table = data_table.table(@rows, row => "{row.position}", @columns, default_sort: "-at")

  <DataTable table={@table} label="Prompts" empty="No prompt has come yet." class="figures">
    view cell(row, field) {
      asked = all.get(row.position) else return
      match field {
        "at" => <time>{locale.date_time(row.at)}</time>
        "answer" => <AnswerLabel asked={asked} activities={activities}/>
        "status" => <StatusBadge status={asked.status}/>
        "minutes" => <span class="weight">"{row.minutes.to_fixed(0)} min"</span>
        else => <Correction asked={asked} when={locale.date_time(row.at)}/>
      }
    }
  </DataTable>
}

view NoteTable(notes: [Note], activities: Activities) {
  live rows = List.filled_by(notes.size, position => NoteRow {
    position,
    id: notes[position].id,
    at: notes[position].at,
    activity: activities.name(notes[position].activity),
    text: notes[position].text,
  })

  live columns = [
    data_table.column("at", "Written", cell_class: "card-top"),
    data_table.column("activity", "Activity"),
    data_table.column("text", "Note", cell_class: "wrap"),
    data_table.actions_column("Removal", width: 120),
  ]
  live table = data_table.table(@rows, row => "{row.id}", @columns, default_sort: "-at")

  <data_table.Table
    table={@table}
    label="Notes"
    empty="You haven't volunteered anything."
    class="figures"
  >
    view cell(row, field) {
      note = notes.get(row.position) else return
      when = locale.date_time(row.at)
      match field {
        "at" => <time>{when}</time>
        "activity" => <ActivityLabel activity={activities.all[note.activity]}/>
        "text" => "{row.text}"
        else => <button
          class="link"
          aria-label="Remove the note from {when}"
          on.click={commands.remove_note(note)}
        >
          "Remove"
        </button>
      }
    }
  </data_table.Table>
  if @table.page_count > 1 { <data_table.Footer table={@table}/> }
}
