// The controls that describe a shot.
import icons { Icon }
import widgets/menus
import ./desk
import ./examples { Example }
import ./expressions
import ./face { millimetres }
import ./library { FaceId }
import ./picker { Picker }
import ./puppet { Plate }
import ./retime_dialog { RetimeDialog }
import ./shot { fewest_frames, limit_notch, loosest_limit, most_frames, tightest_limit }

pub view ShotPanel() {
  var is_retiming = false

  <section class="panel" aria-labelledby="shot-title">
    <header>
      <h2 id="shot-title">"Your shot"</h2>
      <menus.Menu class="small ghost">
        view label() { "Examples" <Icon name={icons.chevron_down}/> }
        for example in Example.all {
          <menus.MenuItem on.click={desk.open_example(example)}>{example.label}</menus.MenuItem>
        }
      </menus.Menu>
    </header>
    <div class="ends">
      <EndFace
        title="Starting face"
        id={desk.shot.start}
        other_end={desk.shot.end}
        on.pick={desk.set_start(value)}
      />
      <button
        class="icon small ghost"
        aria-label="Reverse the shot"
        data-tip="Reverse the shot"
        on.click={desk.adjust_shot(desk.shot.reversed())}
      >
        <Icon name={icons.arrow_left_right}/>
      </button>
      <EndFace
        title="Ending face"
        id={desk.shot.end}
        other_end={desk.shot.start}
        on.pick={desk.set_end(value)}
      />
    </div>
    <div class="length">
      <label class="slider">
        <span>"Frames" <b>{desk.shot.frames}</b></span>
        <input
          type="range"
          aria-label="Frames"
          min={fewest_frames}
          max={most_frames}
          value={desk.shot.frames}
          on.input={desk.set_frames(value)}
        />
      </label>
      <button class="small" aria-haspopup="dialog" on.click={@is_retiming = true}>"Retime…"</button>
    </div>
    if @is_retiming { <RetimeDialog on.close={@is_retiming = false}/> }
    <label class="slider">
      <span>"Largest step" <b>"{millimetres(desk.shot.step_limit)} mm"</b></span>
      <input
        type="range"
        aria-label="Largest step"
        aria-valuetext="{millimetres(desk.shot.step_limit)} mm"
        min={tightest_limit}
        max={loosest_limit}
        step={limit_notch}
        value={desk.shot.step_limit}
        on.input={desk.set_step_limit(value)}
      />
      <small>"How far jaw, lips and brows may move in one swap, added up."</small>
    </label>
  </section>
}

view EndFace(title: Str, id: FaceId, other_end: FaceId, on.pick: FaceId) {
  var is_picking = false

  face = library.faces[id]

  <button
    class="plain end-face"
    aria-haspopup="dialog"
    aria-label="{title}: {expressions.name_of(id)}"
    on.click={@is_picking = true}
  >
    <small>{title}</small>
    <Plate pose={face.pose} batch={face.batch}/>
    <strong>{expressions.name_of(id)} <Icon name={icons.chevron_down}/></strong>
  </button>
  if @is_picking {
    <Picker
      title={title}
      current={id}
      others={[other_end] + desk.shot.pins.values()}
      on.close={@is_picking = false}
      on.pick={
        on.pick(value)
        @is_picking = false
      }
    />
  }
}
