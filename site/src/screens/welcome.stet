import icons { Icon }
import ../own
import ../parts/activity_label { ActivityLabel }
import ../parts/moment_field { MomentField }
import ../parts/restore_button { RestoreButton }
import ../parts/schedule_form { ScheduleForm }
import ../rules/asked { asked_by }
import ../rules/example { Example }
import ../rules/schedule { office_hours }
import ../state

pub view Welcome() {
  <main class="page welcome">
    <div class="opening">
      <div class="pitch">
        <p class="eyebrow">"Random Moment Work Diary"</p>
        <h1>"Where does your week " <em>"really"</em> " go?"</h1>
        <p>
          "No timesheets. A few times a day, at moments picked by chance, this page asks what you're doing. You tap once. The answers add up to an estimate that tells you how far to trust it."
        </p>
        <button on.click={state.open_example()}>
          "Look around an example" <Icon name={icons.arrow_right}/>
        </button>
      </div>
      <section class="panel stack">
        <h2>"When do you work?"</h2>
        if own.is_unreadable {
          <p class="alert warning" role="alert">
            "The diary that's saved in this browser can't be read. If you start a new one, the old text is kept in the browser's storage, as “diary.unread”."
          </p>
        }
        <ScheduleForm
          schedule={office_hours}
          submit_label="Start my diary"
          on.save={own.start(value)}
        />
        <small class="muted">
          "It stays in this browser, and nothing is sent anywhere. " <RestoreButton class="link"/>
        </small>
      </section>
    </div>
    <ExampleFigure/>
    <ul class="points">
      <li>
        <h2>"Chance picks the moments"</h2>
        <p>"What you volunteer is kept apart, since people mostly volunteer what stands out."</p>
      </li>
      <li>
        <h2>"Every prompt is counted"</h2>
        <p>
          "Each is answered, late or missed, and you see how far the missed ones could move a figure."
        </p>
      </li>
      <li>
        <h2>"Noise isn't news"</h2>
        <p>"No change is announced while it's within the margin of error."</p>
      </li>
    </ul>
  </main>
}

view ExampleFigure() {
  live autumn = Example()

  <figure>
    <MomentField all={asked_by(@autumn.diary.days, @autumn.now)}/>
    <figcaption>
      <span>"A made-up statistician's autumn, with a dot for each prompt."</span>
      for activity in @autumn.diary.activities.all {
        <ActivityLabel activity={activity}/>
      }
    </figcaption>
  </figure>
}
