// The controls that describe a shot.
import icons { Icon }
import widgets/menus
import ./desk
import ./examples { Example }
import ./expressions
import ./face { millimetres }
import ./library
import ./puppet { Plate }
import ./shot { fewest_frames, limit_notch, loosest_limit, most_frames, tightest_limit }

pub view ShotPanel() {
  <section class="panel" aria-labelledby="shot-title">
    <header>
      <h2 id="shot-title">"Your shot"</h2>
      <menus.Menu class="small ghost">
        view label() { "Examples" <Icon name={icons.chevron_down}/> }
        for example in Example.all {
          <menus.MenuItem on.click={desk.set_shot(example.shot())}>{example.label}</menus.MenuItem>
        }
      </menus.Menu>
    </header>
    <div class="ends">
      <EndFace title="Starting face" id={desk.shot.start}/>
      <button
        class="icon small ghost"
        aria-label="Reverse the shot"
        data-tip="Reverse the shot"
        on.click={desk.set_shot(desk.shot.reversed())}
      >
        <Icon name={icons.arrow_left_right}/>
      </button>
      <EndFace title="Ending face" id={desk.shot.end}/>
    </div>
    <label class="slider">
      <span>"Frames" <b>{desk.shot.frames}</b></span>
      <input
        type="range"
        aria-label="Frames"
        min={fewest_frames}
        max={most_frames}
        value={desk.shot.frames}
        on.input={desk.set_frames(value)}
      />
    </label>
    <label class="slider">
      <span>"Largest step" <b>"{millimetres(desk.shot.step_limit)} mm"</b></span>
      <input
        type="range"
        aria-label="Largest step"
        aria-valuetext="{millimetres(desk.shot.step_limit)} mm"
        min={tightest_limit}
        max={loosest_limit}
        step={limit_notch}
        value={desk.shot.step_limit}
        on.input={desk.set_step_limit(value)}
      />
      <small>"How far jaw, lips and brows may move in one swap, added up."</small>
    </label>
  </section>
}

view EndFace(title: Str, id: Int) {
  face = library.faces[id]

  <div class="end-face">
    <small>{title}</small>
    <Plate pose={face.pose} batch={face.batch}/>
    <strong>{expressions.name_of(id)}</strong>
  </div>
}
