// Takes the place of the choices when a shot has no sequence.
import icons { Icon }
import ./advice
import ./blockage { Blockage }
import ./desk
import ./library
import ./offer { Offer }
import ./puppet { Plate }
import ./wording

pub view BlockedPanel(blocked: Blockage) {
  live advised = advice.advise(library.faces, desk.stock, desk.shot, blocked)

  <section class="panel blocked" aria-labelledby="blocked-title">
    <div class="reason" role="status">
      <h2 id="blocked-title">{wording.headline(blocked, desk.shot)}</h2>
      if blocked is :gap(gap) and gap.lead_in.last() is some(before) {
        <Jump from={before} to={gap.next}/>
      }
      <p>{wording.explanation(blocked, desk.shot)}</p>
    </div>
    <div class="changes">
      <small>
        if @advised.changes.is_empty() {
          "No small change would help. Try other faces, or see what's out in the library."
        } else if @advised.is_enough {
          if @advised.changes.size == 1 {
            "This gives you a sequence:"
          } else {
            "Any one of these gives you a sequence:"
          }
        } else {
          "This is a start, but the shot will still be blocked:"
        }
      </small>
      for at, change in @advised.changes key change {
        <Offer
          id="offer-{at}"
          on.take={
            desk.adjust_shot(change.applied_to(desk.shot))
            if desk.blocked is not none { Window.focus("offer-0") }
          }
        >
          {wording.label(change, desk.shot)}
        </Offer>
      }
    </div>
  </section>
}

view Jump(from: Int, to: Int) {
  <div class="jump">
    <Plate pose={library.faces[from].pose} batch={library.faces[from].batch}/>
    <Icon name={icons.unlink}/>
    <Plate pose={library.faces[to].pose} batch={library.faces[to].batch}/>
  </div>
}
