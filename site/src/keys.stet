// The preview's keyboard shortcuts. The comma and the full stop step through frames, as they do in
// most animation programs.
import widgets/shortcuts { Command }
import ./player

type Move = play_or_pause | back | forward

const commands = [
  Command { id: Move.play_or_pause, label: "Play or pause", keys: "p" },
  Command { id: Move.back, label: "Previous frame", keys: "," },
  Command { id: Move.forward, label: "Next frame", keys: "." },
]

var listener = shortcuts.Listener()

pub fn press(key: KeyEvent) {
  move = @listener.press(key, commands) else return
  match move {
    :play_or_pause => player.toggle()
    :back => player.step_by(-1)
    :forward => player.step_by(1)
  }
}
