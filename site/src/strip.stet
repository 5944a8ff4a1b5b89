// The shot frame by frame, with the size of each step, the mouths that are required and the pins.
import icons { Icon }
import widgets/menus
import ./desk
import ./expressions { name_of }
import ./face { Mouth, Pose, clearest, millimetres, step, travel }
import ./library
import ./picker { Picker }
import ./player
import ./puppet { Plate }
import ./shot { Frame }

// A longer strip is cut into rows, where the screen is wide enough.
const most_in_one_row = 16

pub view Strip() {
  // A mouth or a pin that's past the end keeps its column, so that it can be seen and removed.
  live wished = desk.shot.mouths.keys() + desk.shot.pins.keys()
  live columns = max(desk.shot.frames, (@wished.max() else 0) + 1)

  <section class="panel" aria-labelledby="strip-title">
    <header>
      <h2 id="strip-title">"Frame by frame"</h2>
      <p class="legend">
        "In a hold, the same face stays on for another frame. Each bar is a step, in mm:"
        <span class="jaw">"jaw"</span>
        <span class="lips">"lips"</span>
        <span class="brows">"brows"</span>
      </p>
      if not desk.shot.pins.is_empty() {
        <button class="small" on.click={desk.unpin_all()}>
          <Icon name={icons.pin_off}/>"Unpin all"
        </button>
      }
    </header>
    <ol class="strip" class.is-long={@columns > most_in_one_row}>
      for frame in 0..@columns { <Column frame={frame}/> }
    </ol>
  </section>
}

view Column(frame: Frame) {
  live is_between = 0 < frame < desk.shot.frames - 1

  <li
    class.past-end={frame >= desk.shot.frames}
    class.is-pinned={desk.shot.pins.has(frame)}
    class.is-blocking={desk.blocked?.frame(desk.shot) == frame}
  >
    <div class="gauge">
      if desk.face_on(frame - 1) is some(before) and desk.face_on(frame) is some(face) {
        <StepBar from={before.pose} to={face.pose}/>
      }
    </div>
    <Cell frame={frame}/>
    if @is_between or desk.shot.mouths.has(frame) {
      <MouthChoice frame={frame}/>
    } else if frame < desk.shot.frames {
      <span class="end-label">
        if frame == 0 { "Start" } else { "End" }
      </span>
    }
    if @is_between or desk.shot.pins.has(frame) { <PinChoice frame={frame} can_pin={@is_between}/> }
  </li>
}

view Cell(frame: Frame) {
  live shown = desk.face_on(frame)

  <button
    class="plain cell"
    aria-label="Show frame {frame + 1}"
    aria-current={frame == player.frame}
    disabled={@shown is none}
    on.click={player.stop_on(frame)}
  >
    <span class="frame-number">{frame + 1}</span>
    if desk.shot.pins.has(frame) { <Icon class="pin-mark" name={icons.pin}/> }
    if @shown is some(face) {
      <Plate pose={face.pose} batch={face.batch}/>
      <span class="caption">
        <span class="code">{library.code(face.id)}</span>
        <span class="shape">{face.pose.mouth().label}</span>
      </span>
    } else {
      <span class="blank"></span>
      <span class="caption">"–"</span>
    }
  </button>
}

// A bar that's at the limit fills the gauge. One that's over it is cut off there, and marked.
view StepBar(from: Pose, to: Pose) {
  (parts, size) = (travel(from, to), step(from, to))

  <div class="step" class.too-large={size > desk.shot.step_limit}>
    if size == 0 {
      <span class="size">"hold"</span>
    } else {
      <span class="size">{millimetres(size)}</span>
    }
    <span class="bar" style.height="{min(size * 100 / desk.shot.step_limit, 100)}%">
      <span class="brows" style.flex-grow={parts.brows}></span>
      <span class="lips" style.flex-grow={parts.lips}></span>
      <span class="jaw" style.flex-grow={parts.jaw}></span>
    </span>
  </div>
}

view MouthChoice(frame: Frame) {
  live required = desk.shot.mouth_on(frame)

  <menus.Menu
    class="mouth-choice small"
    class.is-required={@required is not none}
    aria-label="Mouth on frame {frame + 1}"
  >
    view label() {
      if @required is some(mouth) {
        <Icon name={icons.lock}/> {mouth.label}
      } else {
        <Icon name={icons.plus}/> "Mouth"
      }
    }
    <menus.RadioItem checked={@required is none} on.click={desk.set_mouth(frame, none)}>
      "Any mouth"
    </menus.RadioItem>
    for mouth in Mouth.all {
      (jaw, lip_width) = clearest(mouth)
      <menus.RadioItem
        class="mouth-option"
        aria-label={mouth.label}
        checked={@required == mouth}
        on.click={desk.set_mouth(frame, mouth)}
      >
        <Plate
          pose={Pose { jaw, lip_width, lip_curl: 4, brow_lift: 8, brow_tilt: 0 }}
          batch={:peach}
        />
        <b>{mouth.label}</b>
        <span class="muted">"as in “{mouth.as_in}”"</span>
      </menus.RadioItem>
    }
  </menus.Menu>
}

// A pin that has been left on an end, or past it, can only be removed.
view PinChoice(frame: Frame, can_pin: Bool) {
  var is_picking = false
  live pinned = desk.shot.pin_on(frame)
  live shown = desk.face_on(frame)?.id
  live other_pins = desk.shot.pins.filter((other, _) => other != frame).values()

  <menus.Menu class="pin-choice small" aria-label="Pin on frame {frame + 1}">
    view label() {
      if @pinned is some(id) { {name_of(id)} } else { <Icon name={icons.pin}/> "Pin" }
    }
    if can_pin {
      <menus.MenuItem on.click={@is_picking = true}>
        if @pinned is none { "Pick a face to pin…" } else { "Pick another face…" }
      </menus.MenuItem>
      if @pinned is none and @shown is some(id) {
        <menus.MenuItem on.click={desk.set_pin(frame, id)}>
          "Pin the face that's shown"
        </menus.MenuItem>
      }
      <menus.MenuItem on.click={desk.pin_up_to(frame)}>
        "Pin all that are shown up to here"
      </menus.MenuItem>
    }
    if @pinned is not none {
      <menus.MenuItem on.click={desk.set_pin(frame, none)}>"Unpin"</menus.MenuItem>
    }
  </menus.Menu>
  if @is_picking {
    <Picker
      title="Face to pin on frame {frame + 1}"
      current={@shown else desk.shot.start}
      others={[desk.shot.start, desk.shot.end] + @other_pins}
      on.close={@is_picking = false}
      on.pick={
        desk.set_pin(frame, value)
        @is_picking = false
      }
    />
  }
}
