import widgets/toasts
import widgets/tooltips
import ./finder { Finder }
import ./keys
import ./puppet { Lighting }

view Page() {
  <div class="app dark" on.keydown={keys.press(event)}>
    <header class="masthead">
      <hgroup>
        <h1>"In-Between Face Finder"</h1>
        <p>"Pick two of Wren's faces, and get the ones that go between."</p>
      </hgroup>
    </header>
    <main><Finder/></main>
    <Lighting/>
    <toasts.ToastList/>
    <tooltips.Tooltips/>
  </div>
}
