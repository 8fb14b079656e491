// Where the whole team's week goes, from the files that its people have shared.
import ../parts/team_changes { TeamChanges }
import ../parts/team_labels { Palette }
import ../parts/team_people { TeamPeople }
import ../parts/team_shares { TeamShares }
import ../parts/team_sharing { TeamSharing }
import ../rules/diary { Diary }
import ../state

pub view TeamScreen(diary: Diary) {
  live files = state.team.in_order()
  live months = state.team.months()
  live palette = Palette(diary.activities, @files)

  <h1>"Where the team's week goes"</h1>
  <div class="panels">
    <TeamPeople files={@files}/>
    <TeamSharing diary={diary}/>
  </div>
  if @months.is_empty() {
    <div class="panel empty">
      <h2>"Nobody is here yet"</h2>
      <p>"The team's figures appear as soon as you've added a file."</p>
    </div>
  } else {
    <TeamShares files={@files} months={@months} palette={@palette} key={@months}/>
    if @months.size < 2 {
      <div class="panel empty">
        <h2>"This takes two months"</h2>
        <p>"Once the team's files have two months, they'll be compared here."</p>
      </div>
    } else {
      <TeamChanges files={@files} months={@months} palette={@palette} key={@months}/>
    }
  }
}
