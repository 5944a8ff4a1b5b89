// A dialog for choosing an end or a pin, by name or by sculpting one.
import icons { Icon }
import widgets/dialog
import ./desk
import ./expressions { Expression }
import ./face { Face, Measure, Pose, millimetres }
import ./library { FaceId }
import ./puppet { Plate, Puppet }

const lookalike_count = 12

// `others` are the faces that this one has to share the shot with.
pub view Picker(title: Str, current: FaceId, others: [FaceId], on.pick: FaceId, on.close) {
  var sculpted = library.faces[current].pose
  live lookalikes = library.nearest(@sculpted, lookalike_count)

  <dialog.Dialog class="picker" aria-label={title} on.close={on.close()}>
    <header>
      <h2>{title}</h2>
      <button class="icon ghost" aria-label="Close" on.click={on.close()}>
        <Icon name={icons.x}/>
      </button>
    </header>
    <div class="tiles key-faces">
      for expression in Expression.all {
        <Tile
          face={library.faces[expression.face()]}
          current={current}
          others={others}
          on.pick={on.pick(value)}
        />
      }
    </div>
    <h3>"Or sculpt the face that you have in mind, and pick from the closest in the library"</h3>
    <div class="workbench">
      <div class="model"><Puppet pose={@sculpted} batch={:peach}/></div>
      <Sliders pose={edit @sculpted}/>
      <div class="tiles lookalikes">
        for face in @lookalikes {
          <Tile face={face} current={current} others={others} on.pick={on.pick(value)}/>
        }
      </div>
    </div>
  </dialog.Dialog>
}

view Sliders(edit pose: Pose) {
  <div class="sliders">
    <Slider label="Jaw" low={0} high={92} length={edit @pose.jaw}/>
    <Slider label="Lip width" low={140} high={227} length={edit @pose.lip_width}/>
    <Slider label="Lip curl" low={-36} high={35} length={edit @pose.lip_curl}/>
    <Slider label="Brow lift" low={-23} high={33} length={edit @pose.brow_lift}/>
    <Slider label="Brow tilt" low={-23} high={29} length={edit @pose.brow_tilt}/>
  </div>
}

view Slider(label: Str, low: Int, high: Int, edit length: Measure) {
  live shown = "{millimetres(@length)} mm"

  <label class="slider">
    <span>{label} <b>{@shown}</b></span>
    <input
      type="range"
      aria-label={label}
      aria-valuetext={@shown}
      min={low}
      max={high}
      value={edit @length}
    />
  </label>
}

view Tile(face: Face, current: FaceId, others: [FaceId], on.pick: FaceId) {
  live name = expressions.name_of(face.id)

  <button
    class="plain tile"
    aria-pressed={face.id == current}
    disabled={desk.stock.is_out(face.id)}
    on.click={on.pick(face.id)}
  >
    <Plate pose={face.pose} batch={face.batch}/>
    <span class="name">{@name}</span>
    if desk.stock.is_out(face.id) {
      <small class="problem">"Out on a set"</small>
    } else if others.any(id => desk.stock.clashes(face.batch, library.faces[id].batch)) {
      <small class="problem">"Paint clashes"</small>
    } else {
      <small>"{face.pose.mouth().label} · {face.batch.label}"</small>
    }
  </button>
}
