// The estimates for one period.
import locale
import time { YearMonth }
import ../parts/list_notices { LowShareWarning, OlderDiaryWarning }
import ../parts/moment_field { MomentField, max_days }
import ../parts/response_panel { ResponsePanel }
import ../parts/shares { ShareRow, ShareTable, SharesKey, WeekBar }
import ../parts/wording { month_text }
import ../rules/asked { Asked, in_month, months_of }
import ../rules/breakdown { Slice, breakdown }
import ../rules/diary { Diary }
import ../rules/period { answered_days, is_long_enough }
import ../rules/schedule { Schedule }
import ../rules/week_part { hours_away, minutes_missed }
import ../state

pub view Week(diary: Diary) {
  var month: YearMonth? = none

  live all = if @month is some(chosen) {
    in_month(state.all_asked, chosen)
  } else {
    state.all_asked
  }

  live slices = breakdown(diary.activities, @all)

  <header class="title">
    <h1>"Where your week goes"</h1>
    <select aria-label="Period" value={edit @month}>
      <option value="">"The whole diary"</option>
      for choice in months_of(state.all_asked).reversed() key choice {
        <option value="{choice}">{month_text(choice)}</option>
      }
    </select>
  </header>
  if @slices.is_empty() {
    <div class="panel empty">
      <h2>"Nothing to estimate yet"</h2>
      <p>
        "The first figures appear as soon as you've answered a prompt. They'll be rough, and will sharpen every day."
      </p>
    </div>
  } else {
    <section class="panel stack">
      if not is_long_enough(@all, diary.schedule) {
        days = answered_days(@all).size.with_noun("day", "days")
        <p class="few-days alert warning">
          "These answers are from only {days}, which may not be like your whole week."
        </p>
      }
      <LowShareWarning
        in_table={@slices.map(slice => slice.activity)}
        all={@all}
        activities={diary.activities}
      />
      <OlderDiaryWarning
        activities={diary.activities}
        all={@all}
        last={@month?.last_day() else state.today}
      />
      <WeekBar fractions={@slices.map(slice => (slice.activity, slice.estimate.spread.fraction))}/>
      <Shares slices={@slices} all={@all} schedule={diary.schedule}/>
    </section>
  }
  if not @all.is_empty() {
    <ResponsePanel all={@all}/>
    <Moments all={@all}/>
  }
}

view Shares(slices: [Slice], all: [Asked], schedule: Schedule) {
  live away = hours_away(all, schedule)
  live missed = minutes_missed(all, schedule)
  live week_text = hours_text(schedule.minutes_a_week())
  live rows = slices.map(slice => row_of(slice, schedule))

  <ShareTable label="Shares of working time" rows={@rows} week_hours={@week_text}/>
  if @away > 0 {
    verb = if @away == 1 { "wasn't" } else { "weren't" }
    <p class="time-away">"About {@away} of these {@week_text} hours {verb} spent at work."</p>
  }
  if @missed > 0 {
    <p class="time-missed">
      "Missed prompts could move each figure in hours by up to {hours_text(@missed)} h."
    </p>
  }
  <SharesKey/>
}

fn row_of(slice: Slice, schedule: Schedule) -> ShareRow {
  range = slice.week_part.time_in(schedule)
  ShareRow {
    ..ShareRow.of(slice.activity, slice.estimate.share(), slice.estimate.margin()),
    hours: "{hours_text(range.least_minutes)}–{hours_text(range.most_minutes)} h",
    answers: slice.answers,
  }
}

fn hours_text(minutes: Int) -> Text { locale.number(F64(minutes) / 60.0, max_decimals: 1) }

view Moments(all: [Asked]) {
  <section class="panel stack">
    <hgroup>
      <h2>"The moments behind it"</h2>
      <p>
        "Each column is a working day, from morning down to evening. A ring is a missed prompt, and a pale dot wasn't at work. A day with more prompts has smaller dots, since each then stands for less of your time."
        if Set.of(all.map(asked => asked.date)).size > max_days {
          " These are the latest {max_days} days."
        }
      </p>
    </hgroup>
    <MomentField all={all}/>
  </section>
}
