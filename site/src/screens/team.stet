// Where the whole team's week goes, from the files that its people have shared.
import ../parts/team_people { TeamPeople }
import ../parts/team_sharing { TeamSharing }
import ../rules/diary { Diary }
import ../state

pub view TeamScreen(diary: Diary) {
  live files = state.team.in_order()

  <h1>"Where the team's week goes"</h1>
  <div class="panels">
    <TeamPeople files={@files}/>
    <TeamSharing diary={diary}/>
  </div>
}
