// The ways in which the books and the shelf come apart.

pub type Cause =
  | misplaced       // A box was booked in, and never reached the shelf.
  | short_delivery  // A box held fewer than were booked in.
  | stolen
  | broken
  | rung_as_twin   // These were sold, and the till took their look-alike off the books.
  | rung_for_twin  // Their look-alike was sold, and the till took these off the books.
  | turned_up      // A misplaced box was shelved, and nobody told the computer.

pub data Mistake { day: Int, cause: Cause, units: Int } where units > 0

// How far this mistake puts the record above the shelf. It's negative if it puts it below.
pub fn gap(mistake: Mistake) -> Int {
  if mistake.cause is :rung_for_twin | :turned_up { -mistake.units } else { mistake.units }
}
