// The main screen, where a shot is described, previewed and fetched.
import ./blocked_panel { BlockedPanel }
import ./choices { Choices }
import ./desk
import ./fetch_list { FetchList }
import ./shot_panel { ShotPanel }
import ./stage { Stage }
import ./strip { Strip }

pub view Finder() {
  <div class="finder">
    <ShotPanel/>
    <Stage/>
    if desk.blocked is some(blocked) { <BlockedPanel blocked={blocked}/> } else { <Choices/> }
    <Strip/>
    if desk.chosen is some(sequence) { <FetchList sequence={sequence}/> }
  </div>
}
