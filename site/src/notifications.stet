// The browser's notifications, and its permission to show them.
import browser

pub type Permission = not_asked | granted | blocked | unsupported

pub var permission = current_permission()

// It's none if the browser won't show it. One with the same tag as another takes its place.
pub fn show(title: Str, body: Str, tag: Str) -> Notification? {
  if current_permission() is not :granted { return none }

  // A phone's browser refuses this.
  Notification(title, body: body, require_interaction: true, tag: tag) catch _ { return none }
}

pub fn focus_on_click(notification: Notification) {
  _ = await notification.next_click()
  window.focus()
}

pub action ask_permission() {
  skip if running

  _ = await Notification.request_permission() catch _ { return }
  @permission = current_permission()
}

// Someone may change their mind in the browser's own settings.
task follow_permission {
  loop {
    await Window.wait_for(["focus"])
    @permission = current_permission()
  }
}

fn current_permission() -> Permission {
  if not window.supports("Notification") { return :unsupported }
  match Notification.permission {
    :granted => :granted
    :denied => :blocked
    else => :not_asked
  }
}
