import locale
import router
import time { Date }
import widgets/toasts
import ../backup
import ../commands
import ../own
import ../parts/activity_editor { ActivityEditor }
import ../parts/alert_settings { AlertSettings }
import ../parts/restore_button { RestoreButton }
import ../parts/schedule_form { ScheduleForm }
import ../rules/diary { Diary }
import ../rules/schedule { Schedule }
import ../state

pub view Settings(diary: Diary) {
  <h1>"Settings"</h1>
  <div class="panels">
    <div class="stack">
      <Hours schedule={diary.schedule}/>
      <Leave since={diary.since}/>
      if not state.is_example { <AlertSettings/> }
    </div>
    <div class="stack">
      <ActivityEditor activities={diary.activities}/>
      if not state.is_example { <YourData/> }
    </div>
  </div>
}

view Hours(schedule: Schedule) {
  fn save(chosen: Schedule) {
    commands.set_schedule(chosen)
    if own.is_saved() {
      toasts.show("Saved. A day that has begun keeps its moments.", kind: :success)
    }
  }

  <section class="panel stack">
    <hgroup>
      <h2>"Working hours"</h2>
      <p>"Ask for more prompts whenever you want answers sooner. The estimates allow for it."</p>
    </hgroup>
    <ScheduleForm
      schedule={schedule}
      key={schedule}
      submit_label="Save hours"
      on.save={save(value)}
    />
  </section>
}

view Leave(since: Moment) {
  var back_on: Date? = none
  var is_refused = false

  fn pause() {
    @is_refused = true
    if @back_on is some(date) and date > state.today {
      commands.pause_until(date)
      (@back_on, @is_refused) = (none, false)
    }
  }

  <section class="panel stack">
    <hgroup>
      <h2>"Time off"</h2>
      <p>
        "Prompts are drawn even while this page is closed, so pause them before you go away. A day that has begun keeps its moments."
      </p>
    </hgroup>
    if since > state.now {
      <div class="row">
        <p role="status">"Paused until {locale.moment_date(since, :full)}."</p>
        <button class="end" on.click={commands.resume()}>"I'm back"</button>
      </div>
    } else {
      <form class="leave" on.submit={pause()}>
        <label>"Back at work on" <input type="date" value={edit @back_on}/></label>
        <button>"Pause until then"</button>
      </form>
      if @is_refused {
        <p class="alert danger" role="alert">"Choose a day after today."</p>
      }
    }
  </section>
}

view YourData() {
  fn open_example() {
    state.open_example()
    router.push("?screen=week")
  }

  <section class="panel stack">
    <hgroup>
      <h2>"Your data"</h2>
      <p>"The diary is only in this browser, and clearing the browser's data erases it."</p>
    </hgroup>
    <div class="row">
      <button on.click={backup.download()}>"Download a backup"</button>
      <RestoreButton/>
      <button on.click={open_example()}>"Look around an example"</button>
      <button class="danger" on.click={backup.erase()}>"Erase my diary"</button>
    </div>
  </section>
}
