// Plays each second as it falls due.
import widgets/toasts
import ./rules/words { amount }
import ./save
import ./turns

// Ends any absence, and then keeps the game up with the clock for as long as its caller runs.
pub fn follow() {
  was_played_elsewhere = await turns.rejoin()
  if not was_played_elsewhere {
    returned_at = milliseconds()
    greet(await save.change(it => it.wake(returned_at)))
  }

  loop {
    now = save.game.second_at(milliseconds())
    if save.game.clock != now { greet(await save.change(it => it.catch_up(now))) }
    await sleep(250ms)
    await turns.wait_to_play_seconds()
  }
}

fn milliseconds() -> Size { max(Clock.now().ms(), 0) }

fn greet(gathered: Int) {
  if gathered > 0 {
    toasts.show("While the gods slept, you gathered {amount(gathered)} force.")
  }
}
