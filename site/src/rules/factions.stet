// Who has been neglected, which faction they join, and how strong each side is.
import ./domains { Domain, House }
import ./family { DeityId }
import ./world { World }

// A child rebels after this many seconds with no gift and no feast.
pub const patience = 90

// A rebel gains 1 strength each time this many more seconds pass.
pub const seconds_per_grudge = 10

// The strength of a ruler who holds no domains.
pub const bare_throne = 30

// The strength that a domain lends to whoever holds it.
pub fn might(domain: Domain) -> Int { 2 * (domain.depth + 1) }

pub fn throne_strength(world: World) -> Int {
  claim result >= bare_throne

  bare_throne + world.throne_domains().sum(might)
}

// The seconds since a deity was born, was given a domain or was feasted, whichever was last.
pub fn neglect(world: World, id: DeityId) -> Int {
  // Nobody has more than its patience left, or resents a time before its birth.
  claim 0 <= result <= world.now - world.family.members[id].born_at

  // No gift or feast is overlooked.
  claim every gift in world.gifts { gift.holder != id or result <= world.now - gift.at }
  claim every feast in world.feasts {
    feast.house != world.family.members[id].house() or result <= world.now - feast.at
  }

  deity = world.family.members[id]
  gift = world.gifts.last_where(gift => gift.holder == id)?.at else 0
  feast = world.feasts.last_where(feast => feast.house == deity.house())?.at else 0
  world.now - max(deity.born_at, max(gift, feast))
}

// Founders never rebel. They're not the ruler's descendants.
pub fn is_rebel(world: World, id: DeityId) -> Bool {
  id >= world.family.founder_count and neglect(world, id) >= patience
}

pub type Mood = serene | content | restless | rebellious

// A child looks restless for the last third of its patience.
pub fn mood(world: World, id: DeityId) -> Mood {
  if id < world.family.founder_count { return :serene }
  if is_rebel(world, id) { return :rebellious }
  if neglect(world, id) >= patience * 2 / 3 { :restless } else { :content }
}

// What a deity brings to its faction, or would bring: its calling, its domains and its grudge.
pub fn strength_of(world: World, id: DeityId) -> Int {
  grudge = max(neglect(world, id) - patience, 0) / seconds_per_grudge
  world.family.members[id].calling().depth + 1 + world.held_by(id).sum(might) + grudge
}

pub fn is_in_faction(world: World, id: DeityId, house: House) -> Bool {
  // A faction has just the children of its house who've gone 90 seconds with no gift and no feast.
  spec deity = world.family.members[id]
  spec long_ago = world.now - 90
  claim result
    == (deity.parents is not none
      and deity.domains[0].house == house
      and deity.born_at <= long_ago
      and not world.gifts.any(gift => gift.holder == id and gift.at > long_ago)
      and not world.feasts.any(feast => feast.house == house and feast.at > long_ago))

  world.family.members[id].house() == house and is_rebel(world, id)
}

// The members of a house's faction, eldest first.
pub fn rebels(world: World, house: House) -> List<DeityId> {
  claim every id: DeityId {
    result.has(id) == (id < world.family.members.size and is_in_faction(world, id, house))
  }

  world.family.ids().filter(id => is_in_faction(world, id, house))
}

// This is both the number that the page shows and the one that decides a revolt.
pub fn faction_strength(world: World, house: House) -> Int {
  rebels(world, house).sum(id => strength_of(world, id))
}

pub fn outmatches_throne(world: World, house: House) -> Bool {
  faction_strength(world, house) > throne_strength(world)
}

pub fn faction_holds(world: World, house: House, domain: Domain) -> Bool {
  claim result == any gift in world.gifts {
    gift.domain == domain and is_in_faction(world, gift.holder, house)
  }

  world.holder(domain) is some(id) and is_in_faction(world, id, house)
}

pub fn faction_domains(world: World, house: House) -> List<Domain> {
  // The fall shows this list, so it has to be what a new reign would keep if it began now.
  claim every domain: Domain { result.has(domain) == faction_holds(world, house, domain) }

  Domain.all.filter(domain => faction_holds(world, house, domain))
}

// The rebel who holds the most domains leads. Ties go to the stronger, and then to the elder.
pub fn leader(world: World, house: House) -> DeityId? {
  claim (result is none) == rebels(world, house).is_empty()
  claim if result is some(chief) {
    chief < world.family.members.size and is_in_faction(world, chief, house)
  }

  claim if result is some(chief) {
    every id in rebels(world, house) { world.held_by(id).size <= world.held_by(chief).size }
  }

  rebels(world, house).min_by(id => (-world.held_by(id).size, -strength_of(world, id), id))
}
