// Standing orders, which do for the ruler what the ruler could have done by hand.
import json { Json }
import ./domains { Domain, House }
import ./economy { feast_price, marriage_price, seconds_to_afford }
import ./factions { faction_holds }
import ./family { DeityId, Family, Omen }
import ./forecast { Outlook, courtier }
import ./names { invent_name }
import ./reign { Reign, Standing, keeps_gifts }
import ./world { Feast, World }

part decrees_terms

// The steward feasts the besiegers once this many seconds or fewer are left.
pub const stewards_margin = 5

pub type Decree = matchmaker | almoner | steward
pub Decree is Json

// There are none until a house has been chosen, so no decree can be on without one.
pub data Decrees { house: House, in_force: Set<Decree> = Set() }
pub Decrees is Json

pub fn Decrees.is_on(self, decree: Decree) -> Bool { @in_force.has(decree) }

pub fn Decrees.switch(edit self, decree: Decree, is_on: Bool) {
  if is_on { @in_force.add(decree) } else { @in_force.swap_remove(decree) }
}

// Passes one second of the reign, and carries out the decrees. `roll` picks the name of any child
// who's born in it.
pub fn Decrees.govern_a_second(self, edit reign: Reign, roll: u16) {
  spec before = old reign.world

  // A decree that's off does nothing, and the matchmaker makes one marriage at most.
  claim if not Decree.all.any(decree => @is_on(decree)) {
    identical(reign, a_second_later(old reign))
  }

  claim @is_on(:matchmaker) or reign.world.family == before.family
  claim @is_on(:almoner) or reign.world.gifts == before.gifts
  claim @is_on(:steward) or reign.world.feasts == before.feasts
  claim reign.world.family.members.size <= before.family.members.size + 1

  // No decree takes a gift back, takes any time or opens the gates.
  claim keeps_gifts(before, reign.world)
  claim reign.ruler == old reign.ruler
  claim if (old reign).is_over() {
    identical(reign, old reign)
  } else {
    reign.world.now == before.now + 1
  }

  claim if reign.standing is :deposed(victors) and not (old reign).is_over() {
    old reign.standing == :besieged(victors, 1)
  }

  claim if reign.standing is :besieged(house, seconds_left) and seconds_left < 29 {
    old reign.standing == :besieged(house, seconds_left + 1)
  }

  // A steward that can pay lets no other house win, and nothing that its own holds be lost.
  claim if @is_on(:steward)
      and (old reign).can_pay(feast_price(before))
      and reign.standing is :deposed(victors) {
    victors == @house and every gift in reign.world.gifts {
      reign.world.family.members[gift.holder].house() != @house
        or faction_holds(reign.world, victors, gift.domain)
    }
  }

  // The last second of a siege ends in the fall. So a steward that has only now been switched on,
  // or found the price or a reason, acts before it.
  if reign.standing is :besieged(_, 1) { @keep_the_gates(edit reign) }
  spec waiting = reign
  reign.pass_second()
  prove if reign.standing is :besieged(house, seconds_left) and seconds_left < 30 {
    waiting.standing == :besieged(house, seconds_left + 1)
  }

  if reign.standing is :secure {
    if @is_on(:matchmaker) { make_match(edit reign, @house, roll) }
    if @is_on(:almoner) { give_alms(edit reign, @house) }
  } else {
    @keep_the_gates(edit reign)
  }
}

// For claims, which can't edit.
fn a_second_later(take reign: Reign) -> Reign {
  reign.pass_second()
  reign
}

fn favored_omen(family: Family, house: House) -> Omen? {
  spec listed = family.omens()
  claim (result is none) == listed.is_empty()
  claim if result is some(omen) { family.can_call(omen.couple, omen.calling) }
  claim every place, omen in listed {
    if omen.domain.house == house and listed[..place].all(it => it.domain.house != house) {
      result == omen
    }
  }

  claim if listed.all(it => it.domain.house != house) { result == listed.first() }

  omens = family.omens()
  place = omens.find_where(omen => omen.domain.house == house) else 0
  omens.get(place)
}

fn make_match(edit reign: Reign, house: House, roll: u16) {
  spec elders = old reign.world.family
  spec price = marriage_price(elders)
  claim if (old reign).can_pay(price) and favored_omen(elders, house) is some(omen) {
    reign.force == old reign.force - price
      and reign.world.family.members.size == elders.members.size + 1
      and reign.world.family.members.last() is some(child)
      and child.parents == omen.couple
      and child.calling() == omen.calling
  } else {
    identical(reign, old reign)
  }

  claim if old reign.standing is :secure { is_fresh(reign.standing) }
  claim reign.world.now == old reign.world.now
    and reign.world.gifts == old reign.world.gifts
    and reign.world.feasts == old reign.world.feasts

  if not reign.can_pay(marriage_price(reign.world.family)) { return }
  omen = favored_omen(reign.world.family, house) else return
  _ = reign.marry(omen.couple, omen.calling, invent_name(reign, omen.calling.house, roll))
}

// The youngest child of this house who can be given this domain.
fn youngest_heir(world: World, house: House, domain: Domain) -> DeityId? {
  spec members = world.family.members
  claim match result {
    some(heir) => world.can_give(domain, heir)
      and members[heir].house() == house
      and every id in heir + 1..members.size {
        members[id].house() != house or not members[id].domains.has(domain)
      }
    none => every id, deity in members { deity.house() != house or not world.can_give(domain, id) }
  }

  world.family.ids()
    .last_where(id => world.family.members[id].house() == house and world.can_give(domain, id))
}

fn give_alms(edit reign: Reign, house: House) {
  spec before = old reign
  claim is_alms(before, reign, house)
  claim if is_fresh(before.standing) { is_fresh(reign.standing) }

  // Unless a siege stops it, it leaves nothing that could be given to that house.
  claim if reign.standing is :secure {
    every domain: Domain {
      every id, deity in reign.world.family.members {
        deity.house() != house or not reign.world.can_give(domain, id)
      }
    }
  }

  for place, domain in Domain.all {
    // Only alms have been given, and no earlier domain is left to give.
    invariant is_alms(before, reign, house)
    invariant every earlier: Domain {
      Int(earlier) >= place or every id in 0..before.world.family.members.size {
        before.world.family.members[id].house() != house or not reign.world.can_give(earlier, id)
      }
    }

    if reign.standing is not :secure { return }
    youngest = youngest_heir(reign.world, house, domain) else continue
    _ = reign.give(domain, youngest)
  }
}

// Whether the steward would feast these besiegers, given the time and the force.
fn Decrees.opposes(self, reign: Reign, besiegers: House) -> Bool {
  proved require reign.standing is :besieged(house, _) and house == besiegers
  claim result == is_opposed(self, reign)

  if not @is_on(:steward) { return false }
  if besiegers != @house { return true }
  world = reign.world
  outlook = Outlook(reign)
  kept = outlook.kept_by_waiting()

  // The fall keeps a gift to the besiegers' house just if its holder has rebelled by then.
  spec fall = outlook.fall()
  prove every gift in world.gifts { kept.has(gift.domain) == outlook.keeps(fall, gift.domain) }

  prove every gift in world.gifts {
    world.family.members[gift.holder].house() != besiegers
      or kept.has(gift.domain) == (courtier(world, gift.holder).rebels_at <= fall.at)
  }

  world.gifts.any(
    gift => world.family.members[gift.holder].house() == @house and not kept.has(gift.domain)
  )
}

fn Decrees.keep_the_gates(self, edit reign: Reign) {
  spec before = old reign
  claim if before.standing is :besieged(besiegers, seconds_left)
      and seconds_left <= 5
      and is_opposed(self, before)
      and feast_price(before.world) <= before.force {
    is_feast(before, reign, besiegers)
  } else {
    identical(reign, before)
  }

  :besieged(besiegers, seconds_left) = reign.standing else return
  if seconds_left <= stewards_margin and @opposes(reign, besiegers) { _ = reign.feast(besiegers) }
}

// What the steward will do about a siege, if the ruler does nothing more.
pub type Stewardship = stands_by | feasts_in(seconds: Int) | cannot_pay_in_time

pub fn Decrees.stewardship(self, reign: Reign) -> Stewardship {
  :besieged(besiegers, seconds_left) = reign.standing else return :stands_by
  if not @opposes(reign, besiegers) { return :stands_by }
  price = feast_price(reign.world)
  saving_up = seconds_to_afford(reign.world, reign.force, price)
  if saving_up >= seconds_left { return :cannot_pay_in_time }
  :feasts_in(max(max(seconds_left - stewards_margin, saving_up), 1))
}
