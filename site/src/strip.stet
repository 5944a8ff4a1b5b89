// The shot frame by frame, with the size of each step, and the mouths that are required.
import icons { Icon }
import widgets/menus
import ./desk
import ./face { Mouth, Pose, clearest, millimetres, step, travel }
import ./library
import ./player
import ./puppet { Plate }
import ./shot { Frame }

pub view Strip() {
  // A mouth that's required past the end keeps its column, so that it can be seen and removed.
  live columns = max(desk.shot.frames, (desk.shot.mouths.keys().max() else 0) + 1)

  <section class="panel" aria-labelledby="strip-title">
    <header>
      <h2 id="strip-title">"Frame by frame"</h2>
      <p class="legend">
        "In a hold, the same face stays on for another frame. Each bar is a step, in mm:"
        <span class="jaw">"jaw"</span>
        <span class="lips">"lips"</span>
        <span class="brows">"brows"</span>
      </p>
    </header>
    <ol class="strip">
      for frame in 0..@columns { <Column frame={frame}/> }
    </ol>
  </section>
}

view Column(frame: Frame) {
  <li
    class.past-end={frame >= desk.shot.frames}
    class.is-blocking={desk.blocked?.frame(desk.shot) == frame}
  >
    <div class="gauge">
      if desk.face_on(frame - 1) is some(before) and desk.face_on(frame) is some(face) {
        <StepBar from={before.pose} to={face.pose}/>
      }
    </div>
    <Cell frame={frame}/>
    if 0 < frame < desk.shot.frames - 1 or desk.shot.mouths.has(frame) {
      <MouthChoice frame={frame}/>
    } else if frame < desk.shot.frames {
      <span class="end-label">
        if frame == 0 { "Start" } else { "End" }
      </span>
    }
  </li>
}

view Cell(frame: Frame) {
  live shown = desk.face_on(frame)

  <button
    class="plain cell"
    aria-label="Show frame {frame + 1}"
    aria-current={frame == player.frame}
    disabled={@shown is none}
    on.click={player.stop_on(frame)}
  >
    <span class="frame-number">{frame + 1}</span>
    if @shown is some(face) {
      <Plate pose={face.pose} batch={face.batch}/>
      <span class="caption">
        <span class="code">{library.code(face.id)}</span>
        <span class="shape">{face.pose.mouth().label}</span>
      </span>
    } else {
      <span class="blank"></span>
      <span class="caption">"–"</span>
    }
  </button>
}

// A bar that's at the limit fills the gauge. One that's over it is cut off there, and marked.
view StepBar(from: Pose, to: Pose) {
  (parts, size) = (travel(from, to), step(from, to))

  <div class="step" class.too-large={size > desk.shot.step_limit}>
    if size == 0 {
      <span class="size">"hold"</span>
    } else {
      <span class="size">{millimetres(size)}</span>
    }
    <span class="bar" style.height="{min(size * 100 / desk.shot.step_limit, 100)}%">
      <span class="brows" style.flex-grow={parts.brows}></span>
      <span class="lips" style.flex-grow={parts.lips}></span>
      <span class="jaw" style.flex-grow={parts.jaw}></span>
    </span>
  </div>
}

view MouthChoice(frame: Frame) {
  live required = desk.shot.mouth_on(frame)

  <menus.Menu
    class="mouth-choice small"
    class.is-required={@required is not none}
    aria-label="Mouth on frame {frame + 1}"
  >
    view label() {
      if @required is some(mouth) {
        <Icon name={icons.pin}/> {mouth.label}
      } else {
        <Icon name={icons.plus}/> "Mouth"
      }
    }
    <menus.RadioItem checked={@required is none} on.click={desk.set_mouth(frame, none)}>
      "Any mouth"
    </menus.RadioItem>
    for mouth in Mouth.all {
      (jaw, lip_width) = clearest(mouth)
      <menus.RadioItem
        class="mouth-option"
        aria-label={mouth.label}
        checked={@required == mouth}
        on.click={desk.set_mouth(frame, mouth)}
      >
        <Plate
          pose={Pose { jaw, lip_width, lip_curl: 4, brow_lift: 8, brow_tilt: 0 }}
          batch={:peach}
        />
        <b>{mouth.label}</b>
        <span class="muted">"as in “{mouth.as_in}”"</span>
      </menus.RadioItem>
    }
  </menus.Menu>
}
