import icons { Icon }
import ../chime
import ../notifications { Permission }

table permission_text(permission: Permission) -> Str {
  :not_asked   => "Without notifications, a prompt is easy to miss."
  :granted     => "Notifications are on."
  :blocked     => "Notifications are blocked. You can allow them in the browser's settings for this site."
  :unsupported => "This browser has no notifications."
}

pub view AlertSettings() {
  <section class="panel stack">
    <hgroup>
      <h2>"Getting your attention"</h2>
      <p>"The page can only call you while it's open in a tab, so you may want to pin it."</p>
    </hgroup>
    <label>
      <input type="checkbox" role="switch" checked={chime.is_on} on.change={chime.set(checked)}/>
      "Play a chime"
    </label>
    <div class="row">
      <p>{permission_text(notifications.permission)}</p>
      <NotifyButton/>
    </div>
  </section>
}

// It's only there until the browser has been given an answer.
pub view NotifyButton() {
  if notifications.permission is :not_asked {
    <button class="primary end" on.click={notifications.ask_permission()}>
      <Icon name={icons.bell}/>"Notify me"
    </button>
  }
}

pub view SilenceNotice() {
  if chime.sound is not :ready {
    <p class="silent alert warning" role="status">
      if chime.sound is :held_back {
        "This browser won't play the chime yet. Click anywhere on the page to let it."
      } else {
        "This browser can't play the chime."
      }
    </p>
  }
}
