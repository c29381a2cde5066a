// Standing orders, which do for the ruler what the ruler could have done by hand.
import json { Json }
import ./domains { Domain, House }
import ./economy { feast_price, marriage_price, seconds_to_afford }
import ./family { Family, Omen }
import ./forecast { Outlook }
import ./names { invent_name }
import ./reign { Reign }

// The steward feasts the besiegers once this many seconds or fewer are left.
pub const stewards_margin = 5

pub type Decree = matchmaker | almoner | steward
pub Decree is Json

// There are none until a house has been chosen, so no decree can be on without one.
pub data Decrees { house: House, in_force: Set<Decree> = Set() }
pub Decrees is Json

pub fn Decrees.is_on(self, decree: Decree) -> Bool { @in_force.has(decree) }

pub fn Decrees.switch(edit self, decree: Decree, is_on: Bool) {
  if is_on { @in_force.add(decree) } else { @in_force.swap_remove(decree) }
}

// Plays one second of the reign. `roll` picks the name of any child who's born in it.
pub fn Decrees.play_second(self, edit reign: Reign, roll: u16) {
  // The last second of a siege ends in the fall. So a steward that has only now been switched on,
  // or found the price or a reason, acts before it.
  if reign.standing is :besieged(_, 1) { @keep_the_gates(edit reign) }
  reign.pass_second()
  if reign.standing is :secure {
    if @is_on(:matchmaker) { make_match(edit reign, @house, roll) }
    if @is_on(:almoner) { give_alms(edit reign, @house) }
  } else {
    @keep_the_gates(edit reign)
  }
}

fn favored_omen(family: Family, house: House) -> Omen? {
  omens = family.omens()
  place = omens.find_where(omen => omen.domain.house == house) else 0
  omens.get(place)
}

fn make_match(edit reign: Reign, house: House, roll: u16) {
  if not reign.can_pay(marriage_price(reign.world.family)) { return }
  omen = favored_omen(reign.world.family, house) else return
  _ = reign.marry(omen.couple, omen.calling, invent_name(reign, omen.calling.house, roll))
}

fn give_alms(edit reign: Reign, house: House) {
  children = reign.world.family.children_of(house)
  for domain in Domain.all {
    if reign.standing is not :secure { return }
    youngest = children.last_where(id => reign.world.can_give(domain, id)) else continue
    _ = reign.give(domain, youngest)
  }
}

// Whether the steward would feast these besiegers, given the time and the force.
fn Decrees.opposes(self, reign: Reign, besiegers: House) -> Bool {
  if not @is_on(:steward) { return false }
  if besiegers != @house { return true }
  world = reign.world
  kept = Outlook(reign).kept_by_waiting()
  world.gifts.any(
    gift => world.family.members[gift.holder].house() == @house and not kept.has(gift.domain)
  )
}

fn Decrees.keep_the_gates(self, edit reign: Reign) {
  :besieged(besiegers, seconds_left) = reign.standing else return
  if seconds_left <= stewards_margin and @opposes(reign, besiegers) { _ = reign.feast(besiegers) }
}

// What the steward will do about a siege, if the ruler does nothing more.
pub type Stewardship = stands_by | feasts_in(seconds: Int) | cannot_pay_in_time

pub fn Decrees.stewardship(self, reign: Reign) -> Stewardship {
  :besieged(besiegers, seconds_left) = reign.standing else return :stands_by
  if not @opposes(reign, besiegers) { return :stands_by }
  price = feast_price(reign.world)
  saving_up = seconds_to_afford(reign.world, reign.force, price)
  if saving_up >= seconds_left { return :cannot_pay_in_time }
  :feasts_in(max(max(seconds_left - stewards_margin, saving_up), 1))
}
