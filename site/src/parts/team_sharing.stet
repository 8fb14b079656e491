// Downloading one's own team file.
import browser
import icons { Icon }
import unicode
import ../device_clock { DeviceClock }
import ../rules/activities { is_tidy_name, max_name_length }
import ../rules/diary { Diary }
import ../rules/team_file { TeamFile, months_to_share }
import ../state
import ./wording { months_text, week_of_days }

pub view TeamSharing(diary: Diary) {
  <section class="sharing panel stack">
    <hgroup>
      <h2>"Share yours"</h2>
      <p>
        "Whoever holds your team file can read your week's length, your activities and your monthly totals. It has no notes or questions, and no prompt's day or time."
      </p>
    </hgroup>
    if state.is_example {
      <p class="no-file">"There's no team file in the example, since its diary is made up."</p>
    } else {
      <NameForm diary={diary}/>
    }
  </section>
}

view NameForm(diary: Diary) {
  var typed = ""
  var is_refused = false

  live months = months_to_share(state.all_asked, diary.schedule, state.today.year_month())

  fn download() {
    // Making a file leaves the diary as it was.
    claim never uses Storage.set

    name = unicode.trim(@typed)
    @is_refused = not is_tidy_name(name)
    if @is_refused { return }
    file = TeamFile.of(
      diary.fingerprint(),
      name,
      diary.activities,
      diary.schedule,
      state.all_asked,
      state.today,
      DeviceClock.now(),
    ) else return

    Files.download(File([file.write()], "team-file-{name}.json"))
  }

  if @months.is_empty() {
    <p class="no-file">
      "There's no team file yet. It takes a month that's over, with answers on at least {week_of_days(diary.schedule)}."
    </p>
  } else {
    <form on.submit={download()}>
      <label>"Your name" <input autocomplete="name" value={edit @typed}/></label>
      <button><Icon name={icons.download}/>"Download my team file"</button>
    </form>
    if @is_refused {
      <p class="alert danger" role="alert">"Give a name of 1 to {max_name_length} letters."</p>
    }
    <p class="shared-months muted">"It will have {months_text(@months)}."</p>
  }
}
