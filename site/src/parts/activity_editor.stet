import ../commands
import ../rules/activities { Activities, Activity }
import ./activity_label { tint_of }

pub view ActivityEditor(activities: Activities) {
  var name = ""
  var problem: Text? = none

  fn add() {
    @problem = none
    commands.add_activity(@name) catch refusal {
      @problem = refusal.message
      return
    }

    @name = ""
  }

  fn rename(activity: Activity, new_name: Str) {
    @problem = none
    commands.rename_activity(activity.id, new_name) catch refusal { @problem = refusal.message }
  }

  fn toggle(activity: Activity) {
    @problem = none
    commands.set_offered(activity.id, not activity.is_offered) catch refusal {
      @problem = refusal.message
    }
  }

  <section class="panel stack">
    <hgroup>
      <h2>"Activities"</h2>
      <p>
        "A new name applies to the old answers too. A retired activity leaves the prompt, and keeps its answers."
      </p>
    </hgroup>
    <ul>
      for activity in activities.all {
        verb = if activity.is_offered { "Retire" } else { "Bring back" }
        <li class.retired={not activity.is_offered}>
          <span class="dot tint-{tint_of(activity.id)}"></span>
          <input
            aria-label="Name of {activity.name}"
            value={activity.name}
            on.change={rename(activity, value)}
          />
          <button class="link" aria-label="{verb} {activity.name}" on.click={toggle(activity)}>
            {verb}
          </button>
        </li>
      }
    </ul>
    <form on.submit={add()}>
      <input aria-label="New activity" placeholder="A new activity" value={edit @name}/>
      <button>"Add"</button>
    </form>
    if @problem is some(message) {
      <p class="alert danger" role="alert">{message}</p>
    }
  </section>
}
