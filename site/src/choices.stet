// The sequences that were found, each as a small loop to choose from.
import ./desk
import ./face { millimetres }
import ./fetching
import ./library
import ./offer { Offer }
import ./player
import ./puppet { Puppet }
import ./search { Sequence }
import ./summary
import ./wording

pub view Choices() {
  live evenest = if desk.sequences.size > 1 { summary.evenest(desk.sequences)?.style } else { none }

  <section class="panel" aria-labelledby="choices-title">
    <header>
      <h2 id="choices-title">{desk.sequences.size.with_noun("sequence", "sequences")}</h2>
    </header>
    for sequence in desk.sequences {
      <Choice sequence={sequence} is_evenest={sequence.style == @evenest}/>
    }
    if desk.sequences.any(sequence => sequence.is_off_course()) { <CourseOffer/> }
  </section>
}

view CourseOffer() {
  live offered = search.limit_for_course(library.faces, desk.stock, desk.shot)

  <div class="course-offer">
    if @offered is some(limit) {
      <small>"This is the lowest limit that keeps the shot on course:"</small>
      <Offer on.take={desk.set_step_limit(limit)}>{wording.allow_steps(limit)}</Offer>
    } else {
      <small>"No larger step would keep this shot on course."</small>
    }
  </div>
}

view Choice(sequence: Sequence, is_evenest: Bool) {
  live range = summary.step_range(sequence.ids)
  live holds = summary.steps(sequence.ids).count(size => size == 0)
  live boxes = fetching.boxes(sequence.ids).size

  <button
    class="plain choice"
    aria-pressed={sequence.style == desk.chosen?.style}
    on.click={desk.choose(sequence.style)}
  >
    <span class="loop">
      if sequence.ids.get(player.frame) is some(id) {
        <Puppet pose={library.faces[id].pose} batch={library.faces[id].batch}/>
      }
    </span>
    <span class="facts">
      <span class="title">
        <strong>{summary.title(sequence)}</strong>
        if is_evenest { <span class="badge success">"Evenest"</span> }
        if summary.off_course_mark(sequence, desk.shot) is some(mark) {
          <span class="badge warning">{mark}</span>
        }
      </span>
      <span class="range">"Steps of {millimetres(@range.0)} to {millimetres(@range.1)} mm"</span>
      <span class="boxes">"{@boxes.with_noun("box", "boxes")} to fetch"</span>
      if @holds > 0 {
        <span class="holds">"{@holds.with_noun("frame holds", "frames hold")} a face"</span>
      }
    </span>
  </button>
}
