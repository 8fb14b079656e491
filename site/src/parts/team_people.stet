// Who is in the team, and adding or removing their files.
import browser
import icons { Icon }
import uploads
import ../rules/team { Refusal, Team, max_people }
import ../rules/team_file { TeamFile, Unreadable }
import ../state
import ./wording { months_text }

// `refusal` is why the file wasn't taken.
data Outcome { file_name: Text, refusal: Text? }

pub view TeamPeople(files: [TeamFile]) {
  var outcomes = List<Outcome>()
  var was_saved = true

  live taken = @outcomes.count(outcome => outcome.refusal is none)

  action add(chosen: List<File>, is_for_example: Bool) {
    queue if running

    var texts = List<(Text, Text)>()
    for file in chosen {
      texts.push((Files.name(file), await Files.read_text(file) else ""))
    }

    // The example may have been opened or left while the files were being read.
    if state.is_example != is_for_example { return }
    @outcomes = state.change_team((edit team) => add_each(edit team, texts))
    @was_saved = not state.has_team_save_failed
  }

  fn remove(fingerprint: Str) {
    @outcomes = []
    state.change_team((edit team) => team.remove(fingerprint))
  }

  <uploads.DropZone class="people panel stack" on.files={add(value, state.is_example)}>
    <hgroup>
      <h2>"People"</h2>
      <p>
        "Add a team file for each of up to {max_people} people. Your own diary counts only if you add its file."
      </p>
    </hgroup>
    <div class="row">
      <uploads.FileButton accept=".json,application/json" on.files={add(value, state.is_example)}>
        <Icon name={icons.upload}/>"Add team files"
      </uploads.FileButton>
      <p class="taken muted" role="status">
        if @taken > 0 and @was_saved and not state.has_team_save_failed {
          "Took {@taken.with_noun("file", "files")}."
        }
      </p>
    </div>
    <Problems outcomes={@outcomes}/>
    if not files.is_empty() {
      <ul class="list" tabindex="-1">
        for file in files key file.fingerprint {
          <li>
            <div>
              <span class="person">{file.name}</span>
              <small>{months_text(file.months.map(totals => totals.month))}</small>
            </div>
            <button
              class="link"
              aria-label="Remove {file.name}"
              on.click={remove(file.fingerprint)}
            >
              "Remove"
            </button>
          </li>
        }
      </ul>
    }
  </uploads.DropZone>
}

view Problems(outcomes: [Outcome]) {
  if state.is_team_unreadable {
    <p class="alert warning" role="alert">
      "The team that's saved in this browser can't be read, so add its files again."
    </p>
  }
  if state.has_team_save_failed {
    <p class="alert danger" role="alert">
      "This browser couldn't save the team, so a reload will undo your latest change. Its storage may be full or turned off."
    </p>
  }
  for position, outcome in outcomes key position {
    if outcome.refusal is some(reason) {
      <p class="refused alert danger" role="alert">"{outcome.file_name} was refused. {reason}"</p>
    }
  }
}

// Each text comes after its file's name.
fn add_each(edit team: Team, texts: [(Text, Text)]) -> List<Outcome> {
  var outcomes = List<Outcome>()
  for (file_name, text) in texts {
    var refusal: Text? = none
    team.add(TeamFile.read(text)) catch problem {
      refusal = match problem {
        Unreadable(why) => why.message
        Refusal(:older(name)) => "It's older than the file that's here for {name}."
        Refusal(:name_taken(name)) => "It's from another diary, and the name {name} is taken."
        Refusal(:full) => "The team already has {max_people} people."
      }
    }

    outcomes.push(Outcome { file_name, refusal })
  }

  outcomes
}
