// Standing orders, which do for the ruler what the ruler could have done by hand.
import json { Json }
import ./domains { Domain, House }
import ./economy { marriage_price }
import ./family { Family, Omen }
import ./names { invent_name }
import ./reign { Reign }

pub type Decree = matchmaker | almoner | steward
pub Decree is Json

// There are none until a house has been chosen, so no decree can be on without one.
pub data Decrees { house: House, in_force: Set<Decree> = Set() }
pub Decrees is Json

pub fn Decrees.is_on(self, decree: Decree) -> Bool { @in_force.has(decree) }

pub fn Decrees.switch(edit self, decree: Decree, is_on: Bool) {
  if is_on { @in_force.add(decree) } else { @in_force.swap_remove(decree) }
}

// Plays one second of the reign. `roll` picks the name of any child who's born in it.
pub fn Decrees.play_second(self, edit reign: Reign, roll: u16) {
  reign.pass_second()
  if reign.standing is :secure {
    if @is_on(:matchmaker) { make_match(edit reign, @house, roll) }
    if @is_on(:almoner) { give_alms(edit reign, @house) }
  }
}

fn favored_omen(family: Family, house: House) -> Omen? {
  omens = family.omens()
  place = omens.find_where(omen => omen.domain.house == house) else 0
  omens.get(place)
}

fn make_match(edit reign: Reign, house: House, roll: u16) {
  if not reign.can_pay(marriage_price(reign.world.family)) { return }
  omen = favored_omen(reign.world.family, house) else return
  _ = reign.marry(omen.couple, omen.calling, invent_name(reign, omen.calling.house, roll))
}

fn give_alms(edit reign: Reign, house: House) {
  children = reign.world.family.children_of(house)
  for domain in Domain.all {
    if reign.standing is not :secure { return }
    youngest = children.last_where(id => reign.world.can_give(domain, id)) else continue
    _ = reign.give(domain, youngest)
  }
}
