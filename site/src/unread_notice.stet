// Tells the animator when some of what was saved in this browser couldn't be read.
import ./desk
import ./saved

pub view UnreadNotice() {
  if not desk.stock.unread.is_empty() { <UnreadMarks/> }
  if saved.is_shot_unreadable {
    <p class="panel unread" role="alert">
      "Your saved shot couldn't be read, so this is the first example instead."
    </p>
  }
}

view UnreadMarks() {
  <section class="panel unread" role="alert" aria-labelledby="unread-title">
    <h2 id="unread-title">"Some saved marks couldn't be read"</h2>
    <p>
      "A face may be out, or two paints mismatched, without this page knowing. Check the Library and Paint tabs against the workshop. No sequence is shown until you have. This is what couldn't be read:"
    </p>
    <ul tabindex="0" aria-label="What couldn't be read">
      for at, entry in desk.stock.unread key at { <li><code>{entry}</code></li> }
    </ul>
    <button class="primary" on.click={desk.dismiss_unread()}>"I've checked the marks"</button>
  </section>
}
