// When a change to the shot can be undone, for how long, and what Undo brings back. Moving faces
// between sets has an Undo of its own, in desk.stet.
import widgets/toasts
import ./examples { Example }
import ./saved
import ./shot { Shot }

// The changes that can cost her some work. No other offers Undo.
pub type Cause = another_end | example | unpinning_all | retiming

table notice(cause: Cause) -> Str {
  :another_end   => "The ticks are cleared for the new shot."
  :example       => "An example has replaced your shot."
  :unpinning_all => "Every frame is unpinned."
  :retiming      => "Pins or mouths that are alike have become one, where they met."
}

// A change that keeps the ticks mustn't bring back one that she has taken off since.
table restores_ticks(cause: Cause) -> Bool {
  :another_end or :example    => true
  :unpinning_all or :retiming => false
}

data Undo { cause: Cause, shot_before: Shot, ticks_before: List<Int>, shot_after: Shot }

var on_offer: Undo? = none

// This is false while the shot is an example that she has only looked at, or ticked boxes for.
var is_her_own = false

live shot: Shot = saved.shot.value
live ticks: List<Int> = saved.errand.value.fetched

// Call this just before `replacement` is saved as the shot.
pub fn prepare(cause: Cause, replacement: Shot) {
  if needs_undo(cause, replacement) {
    @on_offer = Undo { cause, shot_before: @shot, ticks_before: @ticks, shot_after: replacement }
  }

  if cause == :example { update_ownership(:example_opened) }
}

fn needs_undo(cause: Cause, replacement: Shot) -> Bool {
  match cause {
    :another_end => not @ticks.is_empty()
    :example if @is_her_own => true
    // From one example to the next, the Undo that's on offer has to go on leading back to her work.
    :example if @on_offer is not none => false
    :example => not @ticks.is_empty()
    :unpinning_all => true
    :retiming =>
      replacement.pins.size < @shot.pins.size or replacement.mouths.size < @shot.mouths.size
  }
}

type Event = example_opened | shot_changed | undone

fn update_ownership(event: Event) {
  @is_her_own = match event {
    :example_opened => false
    // An example that she changes stays her own, even if she changes it back.
    :shot_changed => @is_her_own or not Example.all.any(example => example.shot() == @shot)
    :undone => true
  }
}

// Once she has changed the new shot, in any tab, Undo would cost her that change.
task withdraw_when_changed {
  restart on @shot

  update_ownership(:shot_changed)
  if @is_her_own and @shot != @on_offer?.shot_after { @on_offer = none }
}

task show_notice {
  restart on @on_offer

  undo = copy @on_offer else return
  if await toasts.show_with_button(notice(undo.cause), "Undo", duration: 0s) { bring_back(undo) }
  @on_offer = none
}

fn bring_back(undo: Undo) {
  saved.shot.set(undo.shot_before)
  if restores_ticks(undo.cause) {
    saved.errand.change(errand => errand.set_fetched(undo.ticks_before, true))
  }

  update_ownership(:undone)
}
