// The state of the preview, which every loop on the page follows.
import ./desk
import ./playback

pub const frame_rates = [6, 12, 24]

pub var is_playing = not Window.matches_media("(prefers-reduced-motion: reduce)")
pub var frame_rate = 12
pub var rewinds = true
var tick = 0

live ticks = playback.ticks(desk.cells, @rewinds)
pub live frame = @ticks[@tick % @ticks.size]

// Moves the loop on for as long as it's awaited.
pub fn run() {
  var last_drawn = await Window.next_frame(), owed = 0.0
  loop {
    now = await Window.next_frame()

    // Owing less than two ticks means that no face is skipped after a stall.
    owed = min(owed + (now - last_drawn) * F64(@frame_rate) / 1000.0, 1.9)
    last_drawn = now
    if owed >= 1.0 {
      owed -= 1.0
      @tick = (@tick + 1) % @ticks.size
    }
  }
}

pub fn toggle() {
  if @is_playing { stop_on(@frame) } else { @is_playing = true }
}

pub fn stop_on(frame: Int) {
  @tick = @ticks.find(frame) else return
  @is_playing = false
}

pub fn step_by(direction: Int) { stop_on(playback.neighbour(desk.cells, @frame, direction)) }

pub fn set_frame_rate(rate: Int) { @frame_rate = rate }
pub fn toggle_rewinding() { @rewinds = not @rewinds }
