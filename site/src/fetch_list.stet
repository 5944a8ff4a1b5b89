// The boxes to fetch for the chosen sequence, with a map of the wall that they stand on.
import icons { Icon }
import widgets/menus
import widgets/toasts
import ./desk
import ./expressions { name_of }
import ./fetching
import ./library { FaceId, box_count, id_at, shelf_of, slot_of, slots_per_box }
import ./puppet { Plate }
import ./search { Sequence }
import ./stock { destinations }
import ./summary

pub view FetchList(sequence: Sequence) {
  live boxes = fetching.boxes(sequence.ids)
  live ticked =
    @boxes.filter(box => fetching.faces_in(box, sequence.ids).all(id => desk.fetched.has(id)))

  <section class="panel fetch-list" aria-labelledby="fetch-title">
    <header>
      <hgroup>
        <h2 id="fetch-title">"Boxes to fetch"</h2>
        <p class="shot-name">
          "{name_of(desk.shot.start)} to {name_of(desk.shot.end)} in {sequence.ids.size} frames, sequence {summary.title(sequence)}"
        </p>
      </hgroup>
      <div class="row tools">
        <span class="progress" role="status">"{@ticked.size} of {@boxes.size} fetched"</span>
        <button class="small" on.click={await copy_list(sequence.ids)}>
          <Icon name={icons.clipboard_list}/>"Copy"
        </button>
        <button class="small" on.click={Window.print()}><Icon name={icons.printer}/>"Print"</button>
      </div>
    </header>
    <div class="errand">
      <Wall wanted={@boxes} ticked={@ticked}/>
      <ul class="boxes" tabindex="-1">
        for box in @boxes {
          <BoxCard box={box} ids={sequence.ids} is_ticked={@ticked.has(box)}/>
        }
      </ul>
    </div>
  </section>
}

fn copy_list(ids: List<Int>) {
  if await Clipboard.write(fetching.as_text(ids)) {
    toasts.show("The list is copied.", kind: :success)
  } else {
    toasts.show("This browser wouldn't copy the list. You can print it instead.", kind: :error)
  }
}

view Wall(wanted: [Int], ticked: [Int]) {
  <figure>
    <div class="wall" role="img" aria-label="The wall of boxes, with the ones to fetch lit">
      for box in 1..=box_count {
        <span class.wanted={wanted.has(box)} class.ticked={ticked.has(box)}>{box}</span>
      }
    </div>
    <figcaption>
      "The library wall runs from frowns on the left to smiles on the right, with raised brows at the top."
    </figcaption>
  </figure>
}

view BoxCard(box: Int, ids: [Int], is_ticked: Bool) {
  live wanted = fetching.faces_in(box, ids)

  <li class="box" class.ticked={is_ticked}>
    <div class="lid">
      <label>
        <input
          type="checkbox"
          aria-label="Box {box} fetched"
          checked={is_ticked}
          on.change={desk.set_fetched(@wanted, checked)}
        />
        <span><b>"Box {box}"</b> <small>"Shelf {shelf_of(box)}"</small></span>
      </label>
      <div class="tray" aria-hidden="true">
        for slot in 1..=slots_per_box { <i class.wanted={@wanted.has(id_at(box, slot))}></i> }
      </div>
    </div>
    for id in @wanted { <Pick id={id} frames={fetching.frames_of(id, ids)}/> }
  </li>
}

view Pick(id: FaceId, frames: Str) {
  face = library.faces[id]

  <div class="pick">
    <Plate pose={face.pose} batch={face.batch}/>
    <span><b>"Slot {slot_of(id)}"</b> <small>"{face.batch.label} · {frames}"</small></span>
    <menus.Menu
      class="icon small ghost tools"
      aria-label="{library.code(id)} isn't there"
      data-tip="Not in its slot?"
    >
      view label() { <Icon name={icons.search_x}/> }
      for set in destinations {
        <menus.MenuItem on.click={desk.move_faces([id], set)}>
          "It's out on the {set.label}"
        </menus.MenuItem>
      }
    </menus.Menu>
  </div>
}
