// A button that makes a change which the page has suggested.
import browser

var was_last_pressed = false

// Taking an offer puts something else under the pointer, and Stet drops the second half of a double
// click that lands on another control. So an offer that replaces one must have another key.
pub view Offer(children: view(), on.take, ...button) {
  <button
    ...
    on.click={
      @was_last_pressed = true
      on.take()
    }
  >
    children()
  </button>
}

// Stet only drops a second tap that's handled within half a second. On a slow phone, it can wait
// longer than that for the search.
task drop_late_taps {
  run while @was_last_pressed

  window.on_click(
    event => if event.detail > 1 {
      event.prevent_default()
      event.stop_propagation()
    } else {
      @was_last_pressed = false
    },
    capture: true,
  )
}
