// Everything that's saved: this reign, the ages before it, the decrees, and how far the clock has
// been followed.
import json { Json }
import ./decrees { Decree, Decrees }
import ./domains { Domain, House }
import ./economy { income }
import ./factions { faction_holds, is_in_faction, leader }
import ./family { Family }
import ./reign { Reign, keeps_gifts }
import ./succession { next_reign }
import ./world { World }

// A longer gap than this between two looks at the clock means that nobody was watching, even if the
// page didn't see them go, as when a laptop is shut.
const longest_watched_gap = 3

// The gods sleep while nobody watches. They pay a share of their tribute, and bear no new grudges,
// so no ruler is ever deposed by numbers that they couldn't see.
const sleeping_share = 4
const longest_paid_sleep = 8 * 60 * 60

const children_before_decrees = 3

// A reign that has ended.
pub data Age {
  ruler: Text,
  victors: House,
  usurper: Text,
  domains: List<Domain>,
  kept: List<Domain>,
}

pub Age is Json

pub type Lag = Int where 0 <= it < 1000

pub data Game {
  reign: Reign,
  past: List<Age> = [],
  // The second, counted from 1970, that the game has been played up to.
  clock: Size? = none,
  // The game's seconds turn this many milliseconds after the device's.
  lag: Lag = 0,
  decrees: Decrees? = none,
}

pub Game is Json

pub fn Game.new() -> Game { Game { reign: Reign("Chaos", World(Family())) } }

// Whether a domain has been seen in any age.
pub fn Game.knows(self, domain: Domain) -> Bool {
  @reign.world.family.has(domain) or @past.any(age => age.domains.has(domain))
}

pub fn Game.offers_decrees(self) -> Bool {
  not @past.is_empty() or @reign.world.family.child_count() >= children_before_decrees
}

pub fn Game.choose_house(edit self, house: House) {
  if not @offers_decrees() { return }
  if edit @decrees is some(decrees) { decrees.house = house } else { @decrees = Decrees { house } }
}

// Does nothing until a house has been chosen.
pub fn Game.switch_decree(edit self, decree: Decree, is_on: Bool) {
  if edit @decrees is some(decrees) { decrees.switch(decree, is_on) }
}

pub fn Game.has_decreed(self, decree: Decree) -> Bool {
  @decrees is some(decrees) and decrees.is_on(decree)
}

// The almoner is switched off, or it would give the domain straight away again.
pub fn Game.take_back(edit self, domain: Domain) -> Bool {
  spec before = old @reign
  claim result == (not before.is_over() and before.world.can_take_back(domain))
  claim result or identical(self, old self)
  claim if result {
    @reign.world.throne_holds(domain) and not @has_decreed(:almoner)
  }

  claim every other: Domain {
    other == domain or @reign.world.holder(other) == before.world.holder(other)
  }

  claim every decree: Decree {
    decree == :almoner or @has_decreed(decree) == (old self).has_decreed(decree)
  }

  claim @decrees?.house == old @decrees?.house and @past == old @past
  claim @reign.force == before.force
    and @reign.world.now == before.world.now
    and @clock == old @clock

  if not @reign.take_back(domain) { return false }
  @switch_decree(:almoner, false)
  true
}

// The clock picks the names of the matchmaker's children. Windows that can't take turns may both
// play a second, and then they still agree on the name.
fn Game.play_second(edit self, clock_second: Size) {
  match @decrees {
    some(decrees) => decrees.govern_a_second(edit @reign, u16.wrap(clock_second) *% 40_503)
    none => @reign.pass_second()
  }
}

// A game is never behind a clock that it hasn't yet seen, or one that has been set back.
fn Game.seconds_behind(self, now: Size) -> Size { max(now - (@clock else now), 0) }

// Follows the clock to the second `now`, playing nothing, and returns the force that gathered.
fn Game.sleep_until(edit self, now: Size) -> Int {
  // Sleep changes no grudge, siege or gift, and no decree acts in it.
  claim @reign.world == old @reign.world and @reign.standing == old @reign.standing
  claim @past == old @past and @reign.ruler == old @reign.ruler and @decrees == old @decrees
  claim @clock == now

  before = @reign.force
  paid_seconds = min(@seconds_behind(now), longest_paid_sleep)
  @reign.gather(income(@reign.world) * paid_seconds / sleeping_share)
  @clock = now
  @reign.force - before
}

// Plays up to the second `now`, unless the gap is so long that the gods slept through it. Returns
// the force that gathered in their sleep.
pub fn Game.catch_up(edit self, now: Size) -> Int {
  spec elapsed = max(now - (old @clock else now), 0)
  claim if elapsed > 3 {
    @reign.world == old @reign.world and @reign.standing == old @reign.standing
  }

  // The reign never runs ahead of the clock, and keeps up with it while it's watched.
  spec start = old @reign.world.now
  claim @clock == now and start <= @reign.world.now <= start + elapsed
  claim if elapsed <= 3 and @reign.standing is not :deposed(_) {
    @reign.world.now == start + elapsed
  }

  // Nobody falls before the countdown that they last saw has run out, or to anyone else.
  claim if @reign.standing is :deposed(victors) and old @reign.standing is not :deposed(_) {
    old @reign.standing is :besieged(house, seconds_left)
      and house == victors
      and seconds_left <= elapsed
  }

  // No decree takes a gift back, begins the next age, or changes another.
  claim keeps_gifts(old @reign.world, @reign.world)
  claim @past == old @past and @reign.ruler == old @reign.ruler and @decrees == old @decrees

  gap = @seconds_behind(now)
  if gap > longest_watched_gap { return @sleep_until(now) }
  @clock = now
  for behind in reverse 0..gap { @play_second(now - behind) }
  0
}

// The second that's due at this many milliseconds from 1970.
pub fn Game.second_at(self, milliseconds: Size) -> Size { max(milliseconds - @lag, 0) / 1000 }

// Ends an absence, and returns the force that gathered in it. The second that it cut short begins
// again, or the rest of that would have passed unwatched.
pub fn Game.wake(edit self, milliseconds: Size) -> Int {
  claim @reign.world == old @reign.world and @reign.standing == old @reign.standing

  // From now on, a second falls due only for each whole one that goes by.
  claim every later: Size {
    later < milliseconds or @clock == @second_at(later) - (later - milliseconds) / 1000
  }

  gathered = @sleep_until(@second_at(milliseconds))
  @clock = milliseconds / 1000
  @lag = milliseconds % 1000
  gathered
}

// Does nothing unless the ruler has been deposed.
pub fn Game.begin_next_age(edit self) {
  spec fallen = old @reign
  claim fallen.standing is :deposed(_) or identical(self, old self)

  // The new reign keeps exactly the domains held by the winning faction. Its world has those, Earth
  // and Night, and nothing else.
  claim if fallen.standing is :deposed(victors) {
    every domain: Domain {
      @reign.world.throne_holds(domain) == faction_holds(fallen.world, victors, domain)
    }
  }

  claim if fallen.standing is :deposed(victors) {
    every domain: Domain {
      @reign.world.family.members.any(deity => deity.domains.has(domain))
        == (domain is :earth | :night or faction_holds(fallen.world, victors, domain))
    }
  }

  // The new ruler was a member of the winning faction, and its leader.
  claim if fallen.standing is :deposed(victors) {
    leader(fallen.world, victors) is some(id)
      and is_in_faction(fallen.world, id, victors)
      and @reign.ruler == fallen.world.family.members[id].name
  }

  // Nobody inherits a revolt, or a child who could start one.
  claim if fallen.standing is :deposed(_) {
    @reign.standing == :secure and @reign.world.family.child_count() == 0
  }

  // Every domain can be taken back once more.
  claim if fallen.standing is :deposed(_) { @reign.world.retractions.is_empty() }

  // The fall is recorded once, and no earlier age is forgotten.
  claim if fallen.standing is :deposed(victors) {
    @past.last() is some(age)
      and @past == old @past + [age]
      and age.ruler == fallen.ruler
      and age.victors == victors
      and age.usurper == @reign.ruler
      and age.domains == fallen.world.family.domains()
      and age.kept == @reign.world.throne_domains()
  }

  claim @decrees == old @decrees

  next = next_reign(@reign) else return
  @past.push(Age {
    ruler: @reign.ruler,
    victors: @reign.standing.challenger() else panic("a deposed ruler has a challenger"),
    usurper: next.ruler,
    domains: @reign.world.family.domains(),
    kept: next.world.throne_domains(),
  })

  @reign = next
}
