// The saved game, which every window shares, and the notice that one couldn't be read.
import storage
import ./rules/game { Game }
import ./turns

live slot = storage.slot("children-of-chaos", Game())

pub live game = @slot.value

// Whether there's news of a save that couldn't be read, which the player hasn't yet dismissed.
pub var has_notice = false

pub fn dismiss_notice() { @has_notice = false }

// An unreadable save stays where it is while storage is full, and is news only once.
var was_left_unreadable = false

// Saving sets aside whatever couldn't be read, and has to wait for this window's turn, so every
// change to the game goes through here.
pub fn change<R: Owned>(make_change: pure fn(edit Game) -> R) -> R {
  await turns.take_for_a_move()
  @slot.read_again()
  if @slot.is_unreadable and not @was_left_unreadable { @has_notice = true }
  outcome = @slot.change(make_change)
  @was_left_unreadable = @slot.is_unreadable
  outcome
}
