// The main screen, where a shot is described, previewed and fetched.
import ./choices { Choices }
import ./shot_panel { ShotPanel }
import ./stage { Stage }
import ./strip { Strip }

pub view Finder() {
  <div class="finder">
    <ShotPanel/>
    <Stage/>
    <Choices/>
    <Strip/>
  </div>
}
