// Every pair of paint batches side by side, with a switch to mark each as mismatched.
import ./desk
import ./expressions { Expression }
import ./face { Batch }
import ./library
import ./puppet { Plate }

pub view PaintRoom() {
  <section class="panel" aria-labelledby="paint-title">
    <header>
      <h2 id="paint-title">"Paint batches"</h2>
      <p class="muted">
        "Two batches that look alike on the bench can flicker under the lamps. No sequence mixes a pair that's marked here."
      </p>
    </header>
    <ul class="pairs">
      for first in Batch.all {
        for second in Batch.all {
          if Int(first) < Int(second) { <Pair first={first} second={second}/> }
        }
      }
    </ul>
  </section>
}

view Pair(first: Batch, second: Batch) {
  live is_mismatched = desk.stock.clashes(first, second)

  <li class.is-mismatched={@is_mismatched}>
    <div class="samples"><Sample batch={first}/><Sample batch={second}/></div>
    <label>
      <input
        type="checkbox"
        role="switch"
        aria-label="{first.label} and {second.label} are mismatched"
        checked={@is_mismatched}
        on.change={desk.mark(first, second, checked)}
      />
      "Mismatched"
    </label>
  </li>
}

view Sample(batch: Batch) {
  <figure>
    <Plate pose={library.faces[Expression.pleased.face()].pose} batch={batch}/>
    <figcaption>
      <b>{batch.label}</b> <small>"{library.faces.count(face => face.batch == batch)} faces"</small>
    </figcaption>
  </figure>
}
