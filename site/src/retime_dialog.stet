// Asks for a new length for the shot, and says if that would lose a pin or a mouth.
import widgets/dialog
import ./desk
import ./retiming
import ./shot { FrameCount, fewest_frames, most_frames }
import ./wording

pub view RetimeDialog(on.close) {
  var length: FrameCount? = none

  // This follows the shot, which another tab may change while the dialog is open.
  live outcome = @length.map(frames => retiming.retime(desk.shot, frames))

  fn confirm() {
    if @outcome is some(:done(retimed)) {
      desk.set_retimed(retimed)
      on.close()
    }
  }

  <dialog.Dialog class="retime" aria-labelledby="retime-title" on.close={on.close()}>
    <form on.submit={confirm()}>
      <h2 id="retime-title">"Retime the shot"</h2>
      <p class="muted">
        "It has {desk.shot.frames} frames. Each pin and required mouth will keep its place in the action."
      </p>
      <label>
        "New length, in frames"
        <input
          type="number"
          inputmode="numeric"
          autofocus
          aria-describedby="retime-status"
          min={fewest_frames}
          max={most_frames}
          value={edit @length}
        />
      </label>
      <p id="retime-status" class.problem={@length is not none} role="status">
        if @length is some(frames) {
          match @outcome {
            some(:loses_a_pin(snag)) => "{wording.refusal("pin", snag, desk.shot, frames)}"
            some(:loses_a_mouth(snag)) => "{wording.refusal("mouth", snag, desk.shot, frames)}"
            else => {}
          }
        } else {
          "Enter a whole number from {fewest_frames} to {most_frames}."
        }
      </p>
      <footer>
        <button type="button" on.click={on.close()}>"Cancel"</button>
        <button class="primary" disabled={@outcome is not some(:done(_))}>"Retime"</button>
      </footer>
    </form>
  </dialog.Dialog>
}
