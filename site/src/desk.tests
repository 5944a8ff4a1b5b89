// Works the page's controls, and checks what it shows against a plain record of what was asked for.
// The proofs cover the search and each change, and this covers the wiring between them.
import random { Rng }
import test_tabs { BrowserTab, css, open_tab, role, wait }
import ./measuring { sizes_between }
import ./puzzles { stays_on_course }
import ./reading { is_safe_from_a_crash, strip_faces }
import ./working { from_pin_menu, require_mouth, send_to_the_kitchen, switch_pair }

with test_tabs

type Notch = Int where 0 <= it <= 8

type Step =
  | send_out(frame: Frame, is_undone: Bool)
  | switch_paint(Batch, Batch)
  | want_mouth(Frame, Mouth?)
  | pin_shown(Frame, is_all_up_to: Bool)
  | unpin(Frame)
  | set_frames(FrameCount)
  | retime(FrameCount)
  | set_limit(Notch)
  | reverse_shot
  | reload

// It begins as the page does.
data Asked {
  start: Int = 194,
  end: Int = 191,
  frames: Int = 10,
  limit: Int = 40,
  mouths: List<Mouth?> =
    List.filled_by(36, frame => if frame == 4 { some(Mouth.eh) } else { none }),
  pins: List<Int?> = List.filled(36, none),
  out: List<Int> = stock.opening_stock().out.keys().map(id => Int(id)),
  pairs: List<(Batch, Batch)> = [(:apricot, :ivory), (:rose, :honey), (:rose, :ivory)],
}

fn Asked.take_step(edit self, tab: BrowserTab, step: Step) {
  match step {
    :send_out(frame, is_undone) => {
      if tab.count(css(".choice")) == 0 { return }

      // Sending an end out would block every later step, so that's always undone.
      face = strip_faces(tab)[frame % @frames]
      send_to_the_kitchen(tab, library.code(face.id))
      @out.push(face.id)
      if is_undone or face.id == @start or face.id == @end {
        @check(tab)
        tab.click("Undo")
        _ = @out.pop()
      }

      wait(11s)
    }
    :switch_paint(a, b) => if a != b {
      pair = if Int(a) < Int(b) { (a, b) } else { (b, a) }
      switch_pair(tab, "{pair.0.label} and {pair.1.label}")
      if @pairs.has(pair) { @pairs.retain(other => other != pair) } else { @pairs.push(pair) }
    }
    :want_mouth(frame, mouth) => {
      inner = 1 + frame % (@frames - 2)
      require_mouth(tab, inner + 1, mouth?.label else "Any mouth")
      @mouths[inner] = mouth
    }
    :pin_shown(frame, is_all_up_to) => {
      inner = 1 + frame % (@frames - 2)
      if tab.count(css(".choice")) == 0 or @pins[inner] is not none { return }
      shown = strip_faces(tab)
      item = if is_all_up_to {
        "Pin all that are shown up to here"
      } else {
        "Pin the face that's shown"
      }

      from_pin_menu(tab, inner + 1, item)
      for at in (if is_all_up_to { 1 } else { inner })..=inner { @pins[at] = shown[at].id }
    }
    :unpin(frame) => {
      pinned = List.filled_by(36, at => at).filter(at => @pins[at] is not none)
      if pinned.is_empty() { return }
      at = pinned[frame % pinned.size]
      from_pin_menu(tab, at + 1, "Unpin")
      @pins[at] = none
    }
    :set_frames(frames) => {
      tab.type("Frames", "{frames}")
      @frames = frames
    }
    :retime(frames) => {
      tab.click("Retime…")
      tab.type("New length, in frames", "{frames}")
      if respaced(@mouths, @frames, frames) is some(mouths)
          and respaced(@pins, @frames, frames) is some(pins) {
        tab.click("Retime")
        (@frames, @mouths, @pins) = (frames, mouths, pins)
      } else {
        expect tab.is_disabled("Retime")
        tab.click("Cancel")
      }
    }
    :set_limit(notch) => {
      @limit = 80 - notch * 5
      tab.type("Largest step", "{@limit}")
    }
    :reverse_shot => {
      tab.click("Reverse the shot")
      (@start, @end) = (@end, @start)
      @mouths = @mouths[..@frames].reversed() + @mouths[@frames..]
      @pins = @pins[..@frames].reversed() + @pins[@frames..]
    }
    :reload => tab.reload()
  }
}

// Puts each wish on the frame that's nearest to its place, or gives none if one would be lost.
fn respaced<T: Equal + Copy>(wishes: [T?], from: Int, to: Int) -> List<T?>? {
  var moved = List<T?>.filled(36, none)
  for frame, wish in wishes {
    if wish is none { continue }
    at = try (F64(frame * (to - 1)) / F64(from - 1) + 0.5).floor().to_int()
    if at >= 36 or (moved[at] is not none and moved[at] != wish) { return none }
    moved[at] = wish
  }

  moved
}

fn Asked.check(self, tab: BrowserTab) {
  expect is_safe_from_a_crash(tab)
  choices = tab.count(css(".choice"))
  expect (choices > 0) == @is_possible()
  expect tab.count(css(".is-blocking")) == if choices > 0 { 0 } else { 1 }
  expect tab.count(css(".is-required")) == @mouths.count(mouth => mouth is not none)
  expect tab.count(css(".is-pinned")) == @pins.count(pin => pin is not none)
  expect tab.count(css(".course-offer")) == min(tab.count(css(".choice .warning")), 1)
  for choice in 1..=choices {
    tab.click(css(".choice:nth-of-type({choice})"))
    faces = strip_faces(tab)
    expect faces.size == @frames and faces[0].id == @start and faces[@frames - 1].id == @end
    for frame, mouth in @mouths {
      expect mouth is none or faces.get(frame)?.pose.mouth() == mouth
    }

    for frame, pin in @pins { expect pin is none or faces.get(frame)?.id == pin }
    expect not faces.any(face => @out.has(face.id))
    expect not faces.any(a => faces.any(b => @pairs.has((a.batch, b.batch))))
    expect sizes_between(faces).all(size => size <= @limit)
    expect tab.has_text(css(".choice:nth-of-type({choice})"), "Goes out of its way")
      == not stays_on_course(library.faces, @shot(), faces.map(face => face.id))
  }
}

fn Asked.shot(self) -> Shot {
  var asked = Shot { start: @start, end: @end, frames: @frames, step_limit: @limit }
  for frame, mouth in @mouths {
    if mouth is some(required) { asked.mouths[frame] = required }
  }

  for frame, pin in @pins {
    if pin is some(id) { asked.pins[frame] = id }
  }

  asked
}

fn Asked.is_possible(self) -> Bool {
  marks = Stock {
    out: Map.of(@out, id => (FaceId(id), FilmSet.kitchen)),
    mismatches: @pairs.map(((first, second)) => stock.Mismatch { first, second }),
  }

  blockage.find(library.faces, marks, @shot()) is none
}

fn play(steps: [Step]) {
  tab = open_tab("/")
  tab.set_frame_rate(4)
  var asked = Asked {}
  for step in steps {
    asked.take_step(tab, step)
    asked.check(tab)
  }
}

fn draw_step(edit rng: Rng) -> Step {
  match rng.below(10) {
    0..3 => :send_out(rng.below(16), rng.chance(0.3))
    3 => :switch_paint(Batch.all[rng.below(5)], Batch.all[rng.below(5)])
    4..6 => :want_mouth(rng.below(16), Mouth.all.get(rng.below(9)))
    6 => :set_frames(3 + rng.below(14))
    7 => :set_limit(rng.below(9))
    8 => :reverse_shot
    else => :reload
  }
}

// A session takes seconds, so this plays a few seeds, and not the 200 that a parameter would get.
test "whatever the animator does, what's shown keeps to what she asked for" {
  set_time_limit(120s)
  var rng = random.new(each(1, 2, 3, 4, 5))
  play([Step.set_limit(2)] + List.filled_by(12, _ => draw_step(edit rng)))
}

test "whatever she does between pinning and unpinning, what's shown keeps to her pins" {
  set_time_limit(120s)
  var rng = random.new(each(6, 7, 8))
  steps = List.filled_by(12, _ => match rng.below(6) {
    0..2 => Step.pin_shown(rng.below(36), rng.chance(0.3))
    2 => Step.unpin(rng.below(36))
    else => draw_step(edit rng)
  })

  play([Step.set_limit(2), Step.set_frames(18), Step.pin_shown(7, false)] + steps)
}

test "whatever she does between retimings, her pins and mouths keep their places" {
  set_time_limit(120s)
  var rng = random.new(each(9, 10, 11))
  steps = List.filled_by(10, _ => match rng.below(6) {
    0..3 => Step.retime(3 + rng.below(20))
    3 => Step.pin_shown(rng.below(36), rng.chance(0.5))
    else => draw_step(edit rng)
  })

  play([Step.set_limit(2), Step.pin_shown(5, false), Step.want_mouth(2, :ee)] + steps)
}

test "marks and mouths outlast reversing, shortening past a mouth and reloading" {
  set_time_limit(120s)
  play([
    :set_limit(2), :send_out(3, false), :want_mouth(7, :ah), :switch_paint(:rose, :peach),
    :set_frames(7), :reverse_shot, :reload, :set_frames(14), :want_mouth(7, none),
    :send_out(0, true), :send_out(5, false), :reverse_shot, :switch_paint(:honey, :rose), :reload,
  ])
}

test "the shot, the marks and the ticks that an earlier version saved are carried forward" {
  tab = test_tabs.open_blank_tab()
  tab.store(:local, "shot", `{"start":194,"end":191,"frames":12,"step_limit":40,"mouths":[]}`)
  tab.store(:local, "stock", `{"out":[[198,"harbour"]],"mismatches":[]}`)
  tab.store(:local, "errand", `{"style":"together","fetched":[191,190,189,188,187,186]}`)
  tab.visit("/")
  expect strip_faces(tab).size == 12 and tab.is_checked("Box 8 fetched")

  // Each is changed in part, and has to keep the rest.
  tab.click("Box 9 fetched")
  tab.type("Largest step", "45")
  tab.click(role(:tab, "Paint"))
  tab.click("Rose and Ivory are mismatched")
  tab.reload()
  expect strip_faces(tab).size == 12 and tab.value("Largest step") == "45"
  expect tab.is_checked("Box 8 fetched")
  expect tab.stored(:unsent, "stock")
    == `{"out":[[198,"harbour"]],"mismatches":[{"first":"rose","second":"ivory"}],"unread":[]}`
}
