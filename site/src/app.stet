import widgets/tooltips
import ./puppet { Lighting }
import ./shot_panel { ShotPanel }
import ./strip { Strip }

view Page() {
  <div class="app dark">
    <header class="masthead">
      <hgroup>
        <h1>"In-Between Face Finder"</h1>
        <p>"Pick two of Wren's faces, and get the ones that go between."</p>
      </hgroup>
    </header>
    <main class="finder">
      <ShotPanel/>
      <Strip/>
    </main>
    <Lighting/>
    <tooltips.Tooltips/>
  </div>
}
