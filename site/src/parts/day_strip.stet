// One working day from left to right, with the prompts that have come so far.
import locale
import ../rules/asked { Asked }
import ../rules/day { Day }
import ./outcome { Mark }

pub view DayStrip(day: Day, so_far: [Asked], now: Moment) {
  live elapsed = percent_along(day, now)

  <div class="strip" aria-hidden="true">
    <div class="track">
      <div class="past" style.width="{@elapsed.round_to(1)}%"></div>
      for asked in so_far key asked.key() {
        <span class="pin" style.left="{percent_along(day, asked.prompt.at).round_to(1)}%">
          <Mark asked={asked}/>
        </span>
      }
    </div>
    <div class="ends muted">
      <span>{locale.moment_time(day.start)}</span>
      <span>{locale.moment_time(day.end())}</span>
    </div>
  </div>
}

fn percent_along(day: Day, moment: Moment) -> F64 {
  (100.0 * (moment - day.start).float_seconds() / F64(60 * day.minutes)).clamp(0.0, 100.0)
}
