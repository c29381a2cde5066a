// The game in progress. It's saved in the browser at each change, and is the same in every tab.
import storage
import tab
import widgets/toasts
import ./rules/decrees { Decree, Stewardship }
import ./rules/domains { Domain, House }
import ./rules/economy
import ./rules/family { Couple, DeityId }
import ./rules/forecast { Outlook }
import ./rules/game { Game }
import ./rules/names { invent_name }
import ./rules/words { amount }
import ./turns

live saved = storage.slot("children-of-chaos", Game())

pub live game = @saved.value
pub live reign = @game.reign
pub live world = @reign.world
pub live family = @world.family
pub live outlook = Outlook(@reign)
pub live stewardship: Stewardship = @game.decrees.map(it => it.stewardship(@reign)) else :stands_by

// This changes whenever another age begins, in any tab. The number of ages isn't enough, since
// starting over may leave that as it was.
pub live era = "{@game.past.size}.{@beginnings}"

var beginnings = 0

task count_beginnings {
  run while @world.now == 0

  @beginnings += 1
}

// Whether there's news of a save that couldn't be read, which the player hasn't yet dismissed.
pub var has_save_notice = false

pub fn dismiss_save_notice() { @has_save_notice = false }

// An unreadable save stays where it is while storage is full, and is news only once.
var was_left_unreadable = false

// Saving sets aside whatever couldn't be read, and has to wait for this window's turn, so every
// change to the game goes through here.
fn change<R: Owned>(make_change: pure fn(edit Game) -> R) -> R {
  await turns.take_for_a_move()
  @saved.read_again()
  if @saved.is_unreadable and not @was_left_unreadable { @has_save_notice = true }
  outcome = @saved.change(make_change)
  @was_left_unreadable = @saved.is_unreadable
  outcome
}

pub var is_paused = false

pub fn set_paused(paused: Bool) { @is_paused = paused }

fn milliseconds() -> Size { max(Clock.now().ms(), 0) }

fn greet(gathered: Int) {
  if gathered > 0 {
    toasts.show("While the gods slept, you gathered {amount(gathered)} force.")
  }
}

// A tab that's hidden or paused leaves the clock alone, and so the gods sleep. It has to hear that
// it's hidden, and can't just look, since a page that's been left is frozen until it's back.
live is_awake = tab.visible and not @is_paused

task take_turns {
  run while @is_awake or turns.waiting_moves > 0

  await turns.stand_in_line()
}

// Moves that were waiting for the turn come first, since they were made before any second that's
// now due.
live may_play_seconds = turns.is_mine and turns.waiting_moves == 0

task follow_the_clock {
  run while @is_awake

  await until @may_play_seconds
  if not turns.follows_another {
    returned_at = milliseconds()
    greet(await change(it => it.wake(returned_at)))
  }

  loop {
    now = @game.second_at(milliseconds())
    if @game.clock != now { greet(await change(it => it.catch_up(now))) }
    await sleep(250ms)
    await until @may_play_seconds
  }
}

pub action stir() {
  queue if running

  await change(it => it.reign.gather(economy.stir_yield(it.reign.world)))
}

pub fn marry(couple: Couple, calling: Domain) -> Bool {
  roll = u16(Random.below(65_536))
  await change(it => {
    name = invent_name(it.reign, calling.house, roll)
    it.reign.marry(couple, calling, name)
  })
}

pub action feast(house: House) {
  queue if running

  _ = await change(it => it.reign.feast(house))
}

pub action give(domain: Domain, id: DeityId) {
  queue if running

  _ = await change(it => it.reign.give(domain, id))
}

pub action take_back(domain: Domain) {
  queue if running

  _ = await change(it => it.take_back(domain))
}

pub action choose_house(house: House) {
  queue if running

  await change(it => it.choose_house(house))
}

pub action switch_decree(decree: Decree, is_on: Bool) {
  queue if running

  await change(it => it.switch_decree(decree, is_on))
}

pub action open_gates() {
  queue if running

  await change(it => it.reign.open_gates())
}

pub action begin_next_age() {
  queue if running

  await change(it => it.begin_next_age())
}

pub fn start_over() { await change(it => it = Game()) }
