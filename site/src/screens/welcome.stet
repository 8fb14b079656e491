import ../parts/schedule_form { ScheduleForm }
import ../rules/schedule { office_hours }
import ../state

pub view Welcome() {
  <main class="flow">
    <h1>"Where does your week go?"</h1>
    if state.is_unreadable {
      <p class="alert warning" role="alert">
        "The diary that's saved in this browser can't be read. If you start a new one, the old text is kept in the browser's storage, as “diary.unread”."
      </p>
    }
    <ScheduleForm
      schedule={office_hours}
      submit_label="Start my diary"
      on.save={state.start(value)}
    />
  </main>
}
