// The terms of decrees.stet's claims. They're never built, and mustn't be merged with the code that
// they check.
part of decrees

// The steward is on, and these besiegers aren't a house that it leaves be.
pub spec fn is_opposed(decrees: Decrees, reign: Reign) -> Bool {
  decrees.is_on(:steward)
    and reign.standing is :besieged(house, seconds_left)
    and (house != decrees.house
      or would_forfeit(reign.world, house, reign.world.now + seconds_left))
}

// Some child of this house who holds a domain will still be loyal at that second.
pub spec fn would_forfeit(world: World, house: House, second: Int) -> Bool {
  any gift in world.gifts {
    world.family.members[gift.holder].house() == house
      and courtier(world, gift.holder).rebels_at > second
  }
}

// There's peace, or a siege that has only just begun.
spec fn is_fresh(standing: Standing) -> Bool { standing is :secure | :besieged(_, 30) }

// Nothing has happened but one feast for this house, at its price.
spec fn is_feast(before: Reign, after: Reign, house: House) -> Bool {
  after.force == before.force - feast_price(before.world)
    and after.world.feasts == before.world.feasts + [Feast { house, at: before.world.now }]
    and after.world.family == before.world.family
    and after.world.gifts == before.world.gifts
    and after.world.now == before.world.now
    and is_fresh(after.standing)
}

// Nothing has changed but gifts, each to the youngest child of this house who was born to it.
spec fn is_alms(before: Reign, after: Reign, house: House) -> Bool {
  members = before.world.family.members
  after.force == before.force
    and after.world.now == before.world.now
    and after.world.family == before.world.family
    and after.world.feasts == before.world.feasts
    and after.is_over() == before.is_over()
    and after.world.gifts.size >= before.world.gifts.size
    and every place, gift in after.world.gifts {
      if place < before.world.gifts.size {
        gift == before.world.gifts[place]
      } else {
        members[gift.holder].house() == house and every id in gift.holder + 1..members.size {
          members[id].house() != house or not members[id].domains.has(gift.domain)
        }
      }
    }
}
