// The browser's own slider, except that a finger which scrolls the page doesn't set it.
import browser

// The browser moves the thumb to a finger as it lands, before anyone can know whether it has come
// to scroll. So that first value waits for the finger to lift. Any later one comes from a drag.
type Finger = away_or_dragging | landing(may_tap: Bool) | resting(tapped: Int?) | scrolling

pub view Slider(position: Int, on.set: Int, ...input) {
  var finger = Finger.away_or_dragging

  fn move_to(wanted: Int) {
    match @finger {
      :landing(may_tap) => @finger = :resting(if may_tap { wanted } else { none })
      :resting(_) | :away_or_dragging => {
        @finger = :away_or_dragging
        on.set(wanted)
      }
      :scrolling => {}
    }
  }

  fn lift() {
    if @finger is :resting(some(tapped)) { on.set(tapped) }
    @finger = :away_or_dragging
  }

  <input
    type="range"
    value={position}
    on.input={move_to(value)}
    // A touch can't be canceled while the page is still gliding, and then it has come to stop that.
    on.touchstart={@finger = :landing(may_tap: browser.event_of(event.handle)?.cancelable == true)}
    on.pointercancel={if @finger != :away_or_dragging { @finger = :scrolling }}
    on.touchend={lift()}
    on.touchcancel={@finger = :away_or_dragging}
    ...
  />
}
