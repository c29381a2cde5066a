// Windows take turns at changing the game, so that none saves over another's move.
//
// The browser's lock says whose turn it is. That isn't enough, since a save takes a moment to reach
// the other windows. But saves arrive in order, so a window ends its turn by saving a sign, and the
// next one waits for that.
import json { Json }
import storage
import ./lock
import ./pause

type Sign = playing | asked | stopped
Sign is Json

const name = "children-of-chaos.turn"

// A window that has crashed leaves no sign.
const longest_wait_for_a_sign = 1s

live sign = storage.slot(name, Sign.stopped, shows_notice: false)

// This is the only function here that app.stet's claim lets write to storage.
fn leave_sign(next: Sign) { @sign.set(next) }

var is_mine = false

// Whether this window had to wait in line, so that another was playing until its turn began.
var follows_another = false

var waiting_moves = 0

// Asks for the turn if need be. The caller keeps it until it next waits.
pub fn take_for_a_move() {
  if @is_mine { return }
  @waiting_moves += 1
  await until @is_mine
  @waiting_moves -= 1
}

// Waits for the turn without asking for it. Moves that were waiting come first, since they were
// made before any second that's now due.
pub fn wait_to_play_seconds() { await until @is_mine and @waiting_moves == 0 }

// The same, for a window that has just opened or woken. Returns whether another was playing until
// now, so that the game had no absence.
pub fn rejoin() -> Bool {
  await wait_to_play_seconds()
  @follows_another
}

// There's no sign if the browser's storage was cleared during the other's turn.
live can_be_asked = @sign.value == :playing or (@sign.found is none and @follows_another)

task ask_for_the_turn {
  run while @waiting_moves > 0 and not @is_mine and @can_be_asked

  leave_sign(:asked)
}

// Takes each turn that comes, for as long as this window has seconds to play or a move to make.
task stand_in_line {
  run while pause.is_awake or @waiting_moves > 0

  on_exit(() => @is_mine = false)
  @follows_another = false
  while await take_a_turn() {
    @follows_another = true

    // Until the asker has begun, this window's own sign could be taken for that one's.
    await wait_for_sign(is_stopped: false)
  }

  // With no lock, or no room for a sign, the game still has to be playable.
  @is_mine = true
  await until not @is_mine
}

// Returns false if this browser can't take turns.
fn take_a_turn() -> Bool {
  if not lock.is_supported() { return false }
  {
    if await lock.is_held(name) { @follows_another = true }
    await lock.hold(name, () => await play_until_asked())
  } catch _ {
    return false
  }

  not @sign.has_failed
}

fn play_until_asked() {
  @sign.read_again()
  await wait_for_sign(is_stopped: true)
  leave_sign(:playing)
  if @sign.has_failed { return }
  on_exit(() => {
    @is_mine = false
    leave_sign(:stopped)
  })

  @is_mine = true
  await until @sign.value == :asked and @waiting_moves == 0
}

fn wait_for_sign(is_stopped: Bool) {
  await race(
    () => await until (@sign.value == :stopped) == is_stopped,
    () => await sleep(longest_wait_for_a_sign),
  )
}
