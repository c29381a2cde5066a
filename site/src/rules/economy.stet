// What the world yields each second, and what things cost. Amounts are of creative force.
import ./domains { Domain, feeds }
import ./family { Family }
import ./world { World }

// An idle game can be left for years, so the hoard stops here and never overflows.
pub const most_force = 999_000_000_000_000
pub type Force = Int where 0 <= it <= most_force

// What the void yields by itself.
pub const trickle = 1

pub const heirloom_factor = 3

// The domains in the world that feed this one.
pub fn feeders(family: Family, domain: Domain) -> List<Domain> {
  Domain.all.filter(feeder => feeds(feeder).has(domain) and family.has(feeder))
}

// Whether a domain was kept from the age before.
pub fn is_heirloom(family: Family, domain: Domain) -> Bool {
  founders = family.members[..family.founder_count]
  not domain.is_primordial() and founders.any(founder => founder.domains.has(domain))
}

// What a domain pays the ruler each second. Its holder keeps half of one that's been given away.
pub fn tribute(world: World, domain: Domain) -> Int {
  family = world.family
  nourishment = 1 + feeders(family, domain).size
  heritage = if is_heirloom(family, domain) { heirloom_factor } else { 1 }
  whole = (1 << domain.depth) * family.bearers(domain) * nourishment * heritage
  if world.holder(domain) is none { whole } else { whole / 2 }
}

pub fn income(world: World) -> Int {
  // No ruler is ever left with nothing coming in.
  claim result >= trickle

  trickle + Domain.all.sum(domain => tribute(world, domain))
}

// What the ruler gets for stirring the void by hand.
pub fn stir_yield(world: World) -> Size { income(world).ceil_div(5) }

// The nth marriage of a reign costs 10 × n², and three tenths more for each marriage before it.
pub fn marriage_price(family: Family) -> Force {
  number = family.child_count() + 1
  var price = min(10 * number * number, most_force)
  for _ in 1..number { price = min(price * 13 / 10, most_force) }
  price
}

// The first feast of a reign costs ten seconds of income, the second twenty, and so on.
pub fn feast_price(world: World) -> Force {
  min(income(world) * 10 * (world.feasts.size + 1), most_force)
}

// How long it takes to save up for something, rounded up to whole seconds.
pub fn seconds_to_afford(world: World, force: Force, price: Force) -> Int {
  max(price - force, 0).ceil_div(income(world))
}
