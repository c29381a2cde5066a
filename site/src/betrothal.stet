// The marriage that's being arranged in this window.
import ./moves
import ./play
import ./rules/domains { Domain }
import ./rules/family { Couple, DeityId, Omen }

var picked: List<DeityId> = []
var wish: Domain? = none

// The family shrinks when an age ends, which may happen in another window.
pub live chosen = @picked.filter(id => id < play.family.members.size)

pub live couple: Couple? = if @chosen is [first, second] { Couple { first, second } } else { none }
pub live callings: List<Domain> = @couple.map(it => play.family.callings(it)) else []

pub live calling: Domain? = if @wish is some(wish) and @callings.has(wish) {
  wish
} else {
  @callings.first()
}

// Ids mean someone else in a new age, or after starting over.
task clear_when_an_age_begins {
  restart on play.era

  clear()
}

// The matchmaker's marriages leave a couple chosen.
task clear_when_the_family_changes {
  restart on play.family.members.size

  if not play.game.has_decreed(:matchmaker) { clear() }
}

pub fn clear() {
  @picked = []
  @wish = none
}

// Choosing a deity again lets it go, and a third takes the second's place.
pub fn toggle(id: DeityId) {
  @wish = none
  @picked = if @chosen.has(id) {
    @chosen.filter(other => other != id)
  } else if @chosen.first() is some(first) {
    [first, id]
  } else {
    [id]
  }
}

pub fn follow(omen: Omen) {
  @picked = [omen.couple.first, omen.couple.second]
  @wish = omen.calling
}

pub fn call_child_to(domain: Domain) { @wish = domain }

// Whether this deity, married to the one who's been chosen, could bring the world something new.
pub fn is_promising(id: DeityId) -> Bool {
  // At the very beginning, the only two there are shine to be noticed.
  if @chosen.is_empty() { return play.family.members.size == 2 }
  [first] = @chosen else return false
  play.family.callings(Couple { first, second: id }).any(domain => not play.family.has(domain))
}

pub action wed() {
  skip if running

  if @couple is some(couple) and @calling is some(calling) and await moves.marry(couple, calling) {
    clear()
  }
}
