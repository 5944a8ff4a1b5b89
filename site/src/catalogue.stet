// Every face in the library, as a table in which faces are sent to sets and put back.
import fields
import icons { Icon }
import extra/data_table { DataTable, column }
import widgets/menus
import ./desk
import ./expressions { expression_of, name_of }
import ./face { Face }
import ./library { FaceId }
import ./puppet { Plate }
import ./stock { FilmSet, Stock, destinations }

type Millimetres = Decimal(1)

data Entry {
  id: FaceId,
  code: Text,
  name: Text,
  box: Text,
  mouth: Text,
  jaw: Millimetres,
  lip_width: Millimetres,
  lip_curl: Millimetres,
  brow_lift: Millimetres,
  brow_tilt: Millimetres,
  paint: Text,
  place: Text,
}

Entry is fields.Fields

fn entry(face: Face, stock: Stock) -> Entry {
  Entry {
    id: face.id,
    code: library.code(face.id),
    name: expression_of(face.id)?.label else "",
    box: "Box {library.box_of(face.id)}",
    mouth: face.pose.mouth().label,
    jaw: Millimetres.units(face.pose.jaw),
    lip_width: Millimetres.units(face.pose.lip_width),
    lip_curl: Millimetres.units(face.pose.lip_curl),
    brow_lift: Millimetres.units(face.pose.brow_lift),
    brow_tilt: Millimetres.units(face.pose.brow_tilt),
    paint: face.batch.label,
    place: stock.out_on(face.id)?.label else "In its box",
  }
}

// `on.use` is called once a face has been made an end of the shot, or pinned.
pub view Catalogue(on.use) {
  live columns = [
    column("code", "Face", cell_class: "card-top", also_shows: ["name"]),
    column("box", "Box", filter: true, searchable: false),
    column("mouth", "Mouth", filter: true),
    column("jaw", "Jaw", searchable: false),
    column("lip_width", "Lip width", cell_class: "wide-only", searchable: false),
    column("lip_curl", "Lip curl", cell_class: "wide-only", searchable: false),
    column("brow_lift", "Brow lift", cell_class: "wide-only", searchable: false),
    column("brow_tilt", "Brow tilt", cell_class: "wide-only", searchable: false),
    column("paint", "Paint", filter: true),
    column("place", "Where", filter: true),
    data_table.actions_column("Use"),
  ]
  live entries = library.faces.map(face => entry(face, desk.stock))
  live table = data_table.table(@entries, entry => entry.code, @columns, selectable: true)

  fn move_selected(destination: FilmSet?) {
    desk.move_faces(@table.rows_when_selected().map(entry => entry.id), destination)
    @table.clear_selection()
  }

  <section class="panel" aria-labelledby="library-title">
    <header>
      <h2 id="library-title">"The library"</h2>
      <p class="muted">
        "{library.face_count.with_commas()} faces, with {desk.stock.out.size.with_commas()} out on sets. Measurements are in mm. Tick faces to move them."
      </p>
    </header>
    <DataTable table={@table} label="Faces">
      view cell(entry, field) {
        match field {
          "code" => <Label entry={entry}/>
          "place" => <span class="badge" class.warning={desk.stock.is_out(entry.id)}>
            {entry.place}
          </span>
          "actions" => <UseMenu entry={entry} on.use={on.use()}/>
          else => "{@table.cell_text(entry, field)}"
        }
      }
      view buttons() {
        <menus.Menu disabled={@table.selected.is_empty()}>
          view label() { "Move to" <Icon name={icons.chevron_down}/> }
          for set in destinations {
            <menus.MenuItem on.click={move_selected(set)}>"The {set.label}"</menus.MenuItem>
          }
          <menus.MenuItem on.click={move_selected(none)}>"Their boxes"</menus.MenuItem>
        </menus.Menu>
      }
    </DataTable>
  </section>
}

view Label(entry: Entry) {
  face = library.faces[entry.id]

  <span class="label">
    <Plate pose={face.pose} batch={face.batch}/>
    <b class="code">{entry.code}</b>
    <span class="muted">{entry.name}</span>
  </span>
}

view UseMenu(entry: Entry, on.use) {
  <menus.Menu
    class="small ghost"
    aria-label="Use {entry.code}"
    disabled={desk.stock.is_out(entry.id)}
  >
    view label() { "Use" }
    <menus.MenuItem
      on.click={
        desk.set_start(entry.id)
        on.use()
      }
    >
      "As the starting face"
    </menus.MenuItem>
    <menus.MenuItem
      on.click={
        desk.set_end(entry.id)
        on.use()
      }
    >
      "As the ending face"
    </menus.MenuItem>
    <menus.Submenu>
      view label() { "As a pin" }
      for frame in 1..desk.shot.frames - 1 {
        <menus.MenuItem
          on.click={
            desk.set_pin(frame, entry.id)
            on.use()
          }
        >
          "On frame {frame + 1}"
          if desk.shot.pin_on(frame) is some(id) { ", in place of {name_of(id)}" }
        </menus.MenuItem>
      }
    </menus.Submenu>
  </menus.Menu>
}
