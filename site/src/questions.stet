// The way to ask a yes-or-no question.
import widgets/dialog
import ./clock
import ./play

// Stops the clock and asks a question about the game as it stands. If another tab changes that, the
// terms may no longer hold, so the question closes as if it had been declined.
pub fn confirm(
  title: Str,
  detail: Str,
  accept: Str,
  decline: Str? = none,
  is_destructive: Bool = false,
) -> Bool {
  clock.pause()
  await race(
    () => await dialog.confirm(
      title,
      detail: detail,
      accept: accept,
      decline: decline,
      is_destructive: is_destructive,
    ),
    () => {
      await play.wait_for_new_save()
      false
    },
  )
}
