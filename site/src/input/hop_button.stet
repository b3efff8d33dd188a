// The button that a touch screen has in place of a hop key.
import ./controls
import ./pointers { longest_click_delay }

// A pointer hops as it goes down, since a second finger makes no click. Any other press is a click.
pub view HopButton() {
  var lifted_at: F64? = none

  <button
    class="hop primary"
    on.pointerdown={controls.hop()}
    on.pointerup={@lifted_at = event.time_stamp}
    on.click={
      // A key's click has no count. An assistive tool's may have one, but no pointer has lifted.
      follows_lift =
        @lifted_at is some(time) and event.time_stamp - time < F64(longest_click_delay.ms())
      if event.click_count == 0 or not follows_lift { controls.hop() }
    }
    // Enter would click at each repeat. Space has hopped already, and may click as it's let go.
    on.keydown={if event.key == "Enter" and event.repeat { event.prevent_default() }}
    on.keyup={if event.code == "Space" { event.prevent_default() }}
  >
    "Hop"
  </button>
}
