// A builder's card opens where the bays were, so its buttons ignore a press that begins in the
// first second of his call.
import ../play

const time_to_notice_a_call = 1s

live waiting_call = play.books.waiting_call()

// A call that's already waiting when the page loads can be answered at once.
var noticed_call = @waiting_call

pub live is_call_new = @waiting_call is not none and @waiting_call != @noticed_call

task notice_call {
  restart on @waiting_call

  await sleep(time_to_notice_a_call)
  @noticed_call = @waiting_call
}

// Greying a button out isn't enough, since a press that's held until it's enabled is still a click.
// So the card notes when each press begins.
pub helper press_timing() {
  var began_after_first_second = false

  pub fn note_start() { @began_after_first_second = not @is_call_new }

  // A key's click has no count, and no pointer began it.
  pub fn is_meant(click: PointerEvent) -> Bool {
    @began_after_first_second or click.click_count == 0
  }
}

pub view CardButton(
  timing: press_timing,
  is_allowed: Bool = true,
  on.press,
  children: view(),
  ...button,
) {
  <button
    disabled={@is_call_new or not is_allowed}
    on.click={if timing.is_meant(event) { on.press() }}
    ...
  >
    children()
  </button>
}
