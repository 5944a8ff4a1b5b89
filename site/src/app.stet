import widgets/tabs
import widgets/toasts
import widgets/tooltips
import ./catalogue { Catalogue }
import ./desk
import ./finder { Finder }
import ./keys
import ./paint_room { PaintRoom }
import ./puppet { Lighting }
import ./unread_notice { UnreadNotice }

table Screen | label: Str {
  finder     | "Finder"
  library    | "Library"
  paint      | "Paint"
}

view Page() {
  var screen = Screen.finder

  <div class="app dark" on.keydown={if @screen == :finder { keys.press(event) }}>
    <header id="masthead" class="masthead">
      <hgroup>
        <h1>"In-Between Face Finder"</h1>
        <p>"Pick two of Wren's faces, and get the ones that go between."</p>
      </hgroup>
      <tabs.Tabs
        id="screens"
        aria-label="Screens"
        items={Screen.all}
        selected={@screen}
        on.select={@screen = value}
      >
        view label(screen) { {screen.label} }
      </tabs.Tabs>
    </header>
    <main>
      <UnreadNotice/>
      <tabs.Panel id="screens">
        match @screen {
          // A mark that couldn't be read may be one that a sequence would break.
          :finder => if desk.stock.unread.is_empty() { <Finder/> }
          :paint => <PaintRoom/>
          :library => <Catalogue
            on.use={
              @screen = :finder
              Window.scroll_into_view("masthead")
            }
          />
        }
      </tabs.Panel>
    </main>
    <Lighting/>
    <toasts.ToastList/>
    <tooltips.Tooltips/>
  </div>
}
