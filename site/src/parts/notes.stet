// What someone chooses to write down, which is shown apart from the prompts.
import locale
import ../commands
import ../rules/diary { Diary }
import ../rules/prompt { ActivityId }
import ../rules/schedule { date_at }
import ../state
import ./activity_label { ActivityLabel }

pub view Notes(diary: Diary) {
  var activity: ActivityId? = none
  var text = ""

  live todays = diary.notes.filter(note => date_at(note.at) == state.today)

  fn add() {
    commands.volunteer(@activity else return, @text.trim())
    (@activity, @text) = (none, "")
  }

  <section class="notes stack">
    <hgroup>
      <h2>"Volunteered"</h2>
      <p>"Write down whatever you like. You chose the moment, so it never enters an estimate."</p>
    </hgroup>
    <form on.submit={add()}>
      <select aria-label="Activity" value={edit @activity}>
        <option value="">"Activity…"</option>
        for choice in diary.activities.offered() {
          <option value="{choice.id}">{choice.name}</option>
        }
      </select>
      <input
        aria-label="Note"
        placeholder="A few words, if you like"
        maxlength="200"
        value={edit @text}
      />
      <button disabled={@activity is none}>"Add note"</button>
    </form>
    if not @todays.is_empty() {
      <ul class="list" tabindex="-1">
        for note in @todays {
          time = locale.moment_time(note.at)
          <li>
            <div>
              <ActivityLabel activity={diary.activities.all[note.activity]}/>
              <small>
                if note.text.is_empty() { {time} } else { "{time} · {note.text}" }
              </small>
            </div>
            <button
              class="link"
              aria-label="Remove the note from {time}"
              on.click={commands.remove_note(note)}
            >
              "Remove"
            </button>
          </li>
        }
      </ul>
    }
  </section>
}
