// Where the whole team's week goes, from the files that its people have shared.
import ../parts/team_sharing { TeamSharing }
import ../rules/diary { Diary }

pub view TeamScreen(diary: Diary) {
  <h1>"Where the team's week goes"</h1>
  <TeamSharing diary={diary}/>
}
