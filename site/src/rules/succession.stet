// What's left of the world after a revolt.
import ./domains { Domain, House }
import ./factions { faction_holds, is_in_faction, leader }
import ./family { Family }
import ./reign { Reign }
import ./world { World }

// Earth and Night, and each of the victors who held a domain, with just the domains that they held.
fn survivors(world: World, victors: House) -> Family {
  claim result.child_count() == 0
  claim every domain: Domain {
    result.has(domain) == (domain.is_primordial() or faction_holds(world, victors, domain))
  }

  var family = Family()
  for id, deity in world.family.members {
    invariant every domain: Domain {
      family.has(domain)
        == (domain.is_primordial()
          or (world.holder(domain) is some(holder)
            and holder < id
            and is_in_faction(world, holder, victors)))
    }

    held = deity.domains.filter(domain => world.holder(domain) == id)
    if is_in_faction(world, id, victors) and not held.is_empty() {
      family.add_founder(deity.name, held)
    }
  }

  family
}

// The reign of the winning faction's leader. There's none until the ruler has been deposed.
pub fn next_reign(fallen: Reign) -> Reign? {
  claim (result is not none) == fallen.is_over()
  claim if fallen.standing is :deposed(victors) and result is some(next) {
    every domain: Domain {
      // The new reign keeps exactly the domains held by the winning faction.
      next.world.throne_holds(domain) == faction_holds(fallen.world, victors, domain)
    }
  }

  // Whatever the old ruler clung to is gone from the world.
  claim if result is some(next) {
    every domain: Domain {
      not (fallen.world.throne_holds(domain) and next.world.family.has(domain))
    }
  }

  // No gift to one of the victors is ever lost.
  claim if fallen.standing is :deposed(victors) and result is some(next) {
    every gift in fallen.world.gifts {
      if is_in_faction(fallen.world, gift.holder, victors) { next.world.throne_holds(gift.domain) }
    }
  }

  // The new ruler led the winning faction.
  claim if fallen.standing is :deposed(victors) and result is some(next) {
    leader(fallen.world, victors) is some(id) and next.ruler == fallen.world.family.members[id].name
  }

  :deposed(house) = fallen.standing else return none
  usurper = leader(fallen.world, house) else panic("a faction with no members has no strength")
  Reign(fallen.world.family.members[usurper].name, World(survivors(fallen.world, house)))
}
