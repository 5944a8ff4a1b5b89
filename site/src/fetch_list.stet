// The boxes to fetch for the chosen sequence, with a map of the wall that they stand on.
import icons { Icon }
import widgets/menus
import widgets/toasts
import ./desk
import ./expressions { name_of }
import ./fetching { BoxToFetch, Pick }
import ./library { box_count, slots_per_box }
import ./puppet { Plate }
import ./search { Sequence }
import ./stock { destinations }
import ./summary

pub view FetchList(sequence: Sequence) {
  live boxes = fetching.boxes_to_fetch(sequence.ids)
  live ticked =
    @boxes.filter(box => box.picks.all(pick => desk.fetched.has(pick.id))).map(box => box.number)

  <section class="panel fetch-list" aria-labelledby="fetch-title">
    <header>
      <hgroup>
        <h2 id="fetch-title">"Boxes to fetch"</h2>
        <p class="shot-name">
          "{name_of(desk.shot.start)} to {name_of(desk.shot.end)} in {sequence.ids.size} frames, sequence {summary.title(sequence)}"
        </p>
        if summary.off_course_mark(sequence, desk.shot) is some(mark) {
          <p class="badge warning">{mark}</p>
        }
      </hgroup>
      <div class="row tools">
        <span class="progress" role="status">"{@ticked.size} of {@boxes.size} fetched"</span>
        <button class="small" on.click={await copy_list(sequence)}>
          <Icon name={icons.clipboard_list}/>"Copy"
        </button>
        <button class="small" on.click={Window.print()}><Icon name={icons.printer}/>"Print"</button>
      </div>
    </header>
    <div class="wall-and-boxes">
      <Wall wanted={@boxes.map(box => box.number)} ticked={@ticked}/>
      <ul class="boxes" tabindex="-1">
        for box in @boxes {
          <BoxCard box={box} is_ticked={@ticked.has(box.number)}/>
        }
      </ul>
    </div>
  </section>
}

fn copy_list(sequence: Sequence) {
  if await Clipboard.write(fetching.as_text(sequence, desk.shot)) {
    toasts.show("The list is copied.", kind: :success)
  } else {
    toasts.show("This browser wouldn't copy the list. You can print it instead.", kind: :error)
  }
}

view Wall(wanted: [Int], ticked: [Int]) {
  <figure>
    <div class="wall" role="img" aria-label="The wall of boxes, with the ones to fetch lit">
      for box in 1..=box_count {
        <span class.wanted={wanted.has(box)} class.ticked={ticked.has(box)}>{box}</span>
      }
    </div>
    <figcaption>
      "The library wall runs from frowns on the left to smiles on the right, with raised brows at the top."
    </figcaption>
  </figure>
}

view BoxCard(box: BoxToFetch, is_ticked: Bool) {
  <li class="box" class.ticked={is_ticked}>
    <div class="lid">
      <label>
        <input
          type="checkbox"
          aria-label="Box {box.number} fetched"
          checked={is_ticked}
          on.change={desk.set_fetched(box.picks.map(pick => pick.id), checked)}
        />
        <span><b>"Box {box.number}"</b> <small>"Shelf {box.shelf}"</small></span>
      </label>
      <div class="tray" aria-hidden="true">
        for slot in 1..=slots_per_box {
          <i class.wanted={box.picks.any(pick => pick.slot == slot)}></i>
        }
      </div>
    </div>
    for pick in box.picks { <PickRow pick={pick}/> }
  </li>
}

view PickRow(pick: Pick) {
  face = library.faces[pick.id]

  <div class="pick">
    <Plate pose={face.pose} batch={face.batch}/>
    <span>
      <b>"Slot {pick.slot}"</b> <small>"{face.batch.label} · {pick.frames_in_words()}"</small>
    </span>
    <menus.Menu
      class="icon small ghost tools"
      aria-label="{library.code(pick.id)} isn't there"
      data-tip="Not in its slot?"
    >
      view label() { <Icon name={icons.search_x}/> }
      for set in destinations {
        <menus.MenuItem on.click={desk.move_faces([pick.id], set)}>
          "It's out on the {set.label}"
        </menus.MenuItem>
      }
    </menus.Menu>
  </div>
}
