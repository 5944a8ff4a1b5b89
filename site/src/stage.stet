// The large preview, with its controls and the measurements of the face that it shows.
import icons { Icon }
import ./desk
import ./face { Face, millimetres }
import ./library
import ./playback
import ./player
import ./puppet { Puppet }

pub view Stage() {
  var shows_onion_skin = false

  task play {
    run while player.is_playing

    await player.run()
  }

  <section class="stage" aria-label="Preview">
    <div class="set" class.is-blocked={desk.blocked is not none}>
      <p class="counter">"Frame " <b>{player.frame + 1}</b> " of {desk.shot.frames}"</p>
      if desk.blocked is not none { <p class="warning-light">"Blocked: not for shooting"</p> }
      if desk.face_on(player.frame) is some(face) {
        <div class="figure"><Puppet pose={face.pose} batch={face.batch}/></div>
        if @shows_onion_skin
            and player.frame > 0
            and desk.face_on(playback.neighbour(desk.cells, player.frame, -1)) is some(before) {
          <div class="figure onion-skin"><Puppet pose={before.pose} batch={before.batch}/></div>
        }
        <Measurements face={face}/>
      }
    </div>
    <Transport shows_onion_skin={edit @shows_onion_skin}/>
  </section>
}

view Measurements(face: Face) {
  <dl class="measurements">
    <dt>"Face"</dt><dd>{library.code(face.id)}</dd>
    <dt>"Jaw"</dt><dd>"{millimetres(face.pose.jaw)} mm"</dd>
    <dt>"Lip width"</dt><dd>"{millimetres(face.pose.lip_width)} mm"</dd>
    <dt>"Lip curl"</dt><dd>"{millimetres(face.pose.lip_curl)} mm"</dd>
    <dt>"Brow lift"</dt><dd>"{millimetres(face.pose.brow_lift)} mm"</dd>
    <dt>"Brow tilt"</dt><dd>"{millimetres(face.pose.brow_tilt)} mm"</dd>
  </dl>
}

view Transport(edit shows_onion_skin: Bool) {
  <div class="transport">
    <div class="buttons">
      <button
        class="icon ghost"
        aria-label="Previous frame"
        data-tip="Previous frame"
        data-tip-keys=","
        on.click={player.step_by(-1)}
      >
        <Icon name={icons.step_back}/>
      </button>
      <button
        class="icon primary"
        aria-label={if player.is_playing { "Pause" } else { "Play" }}
        data-tip="Play or pause"
        data-tip-keys="P"
        on.click={player.toggle()}
      >
        <Icon name={if player.is_playing { icons.pause } else { icons.play }}/>
      </button>
      <button
        class="icon ghost"
        aria-label="Next frame"
        data-tip="Next frame"
        data-tip-keys="."
        on.click={player.step_by(1)}
      >
        <Icon name={icons.step_forward}/>
      </button>
    </div>
    <div class="segmented" role="group" aria-label="Frames a second">
      for rate in player.frame_rates {
        <button
          class="small"
          aria-pressed={rate == player.frame_rate}
          on.click={player.set_frame_rate(rate)}
        >
          "{rate} fps"
        </button>
      }
    </div>
    <div class="buttons">
      <button
        class="icon ghost"
        aria-label="Play there and back"
        data-tip="Play there and back"
        aria-pressed={player.rewinds}
        on.click={player.toggle_rewinding()}
      >
        <Icon name={icons.repeat_2}/>
      </button>
      <button
        class="icon ghost"
        aria-label="Onion skin"
        data-tip="Onion skin: see the frame before through this one"
        aria-pressed={@shows_onion_skin}
        on.click={@shows_onion_skin = not @shows_onion_skin}
      >
        <Icon name={icons.layers_2}/>
      </button>
    </div>
  </div>
}
