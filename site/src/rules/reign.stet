// One ruler's time on the throne: what they can do, and how it ends.
import json { Json }
import ./domains { Domain, House }
import ./economy { Force, feast_price, income, marriage_price, most_force }
import ./factions { faction_strength, neglect, outmatches_throne, rebels, throne_strength }
import ./family { Couple, DeityId }
import ./world { Feast, Gift, World }

// A faction that outmatches the throne waits this long at the gates, so that the ruler can answer.
pub const siege_seconds = 30
pub type Countdown = Int where 1 <= it <= siege_seconds

pub type Standing = secure | besieged(house: House, seconds_left: Countdown) | deposed(house: House)
pub Standing is Json

pub fn Standing.challenger(self) -> House? {
  claim (result is none) == (self is :secure)
  claim if self is :besieged(house, _) { result == house }
  claim if self is :deposed(house) { result == house }

  match self {
    :secure => none
    :besieged(house, _) | :deposed(house) => house
  }
}

pub type Reign {
  pub readonly ruler: Text,
  pub readonly world: World,
  pub readonly force: Force,
  pub readonly standing: Standing = :secure,
}
  // A revolt happens only when a faction's strength exceeds the ruler's.
  claim if @standing.challenger() is some(house) {
    faction_strength(@world, house) > throne_strength(@world)
  }
  // A new siege gets its full 30 seconds, even when it takes another faction's place. One that goes
  // on loses just the seconds that have passed.
  claim every method {
    if @standing is :besieged(house, seconds_left) {
      seconds_left == match old @standing {
        :besieged(earlier, had) if earlier == house => had - (@world.now - old @world.now)
        else => 30
      }
    }
  }
  // Besiegers stay for as long as they're the stronger side, so their countdown can't start again.
  claim every method {
    if old @standing is :besieged(house, _) and outmatches_throne(@world, house) {
      @standing.challenger() == house
    }
  }
  // It's the strongest faction that begins a siege, or the first in House's order if some are
  // equal.
  claim every method {
    if @standing is :besieged(house, _) and old @standing.challenger() != house {
      every rival: House {
        faction_strength(@world, rival) < faction_strength(@world, house)
          or (faction_strength(@world, rival) == faction_strength(@world, house)
            and Int(house) <= Int(rival))
      }
    }
  }
  // Nothing that happens in the world leaves the ruler at peace with a stronger faction.
  claim every method {
    if @standing is :secure and not identical(@world, old @world) {
      every house: House { faction_strength(@world, house) <= throne_strength(@world) }
    }
  }
  // No deed takes any time or deposes the ruler, and nothing changes a reign that's over.
  claim every method except [pass_second] { @world.now == old @world.now }
  claim every method except [pass_second, open_gates] { @is_over() == (old self).is_over() }
  claim every method {
    if old @standing is :deposed(_) { identical(self, old self) }
  }
  // Nothing else takes a gift from its holder, or uses up or renews the right to take one back.
  claim every method except [take_back] { keeps_gifts(old @world, @world) }
  // No child is born with the name of the ruler, or of another deity in the tree.
  claim every method {
    every id, child in @world.family.members {
      id < old @world.family.members.size
        or (child.name != @ruler
          and every elder in 0..id { @world.family.members[elder].name != child.name })
    }
  }

pub spec fn keeps_gifts(before: World, after: World) -> Bool {
  after.retractions == before.retractions
    and after.gifts.size >= before.gifts.size
    and every place, gift in before.gifts { after.gifts[place] == gift }
}

pub data SavedReign { ruler: Text, world: World, force: Force, standing: Standing }
pub SavedReign is Json

// A save that has a revolt by too weak a faction isn't loaded.
pub Reign is StandIn {
  fn stand_in(self) -> SavedReign {
    SavedReign { ruler: @ruler, world: @world, force: @force, standing: @standing }
  }

  fn from_stand_in(take saved: SavedReign) -> Reign? {
    SavedReign { ruler, world, force, standing } = take saved
    if standing.challenger() is some(house) and not outmatches_throne(world, house) { return none }
    Reign { ruler, world, force, standing }
  }
}

// A new ruler can just afford the first marriage.
const starting_force = 10

pub fn Reign.new(ruler: Str, take world: World) -> Reign {
  Reign { ruler, world, force: starting_force }
}

pub fn Reign.is_over(self) -> Bool { @standing is :deposed(_) }

// A siege goes on for as long as its faction is the stronger side. Otherwise the strongest faction
// that outmatches the throne begins a new one.
fn review(world: World, standing: Standing) -> Standing {
  claim if result.challenger() is some(house) { outmatches_throne(world, house) }
  claim result is not :deposed(_)
  claim if result is :secure {
    every house: House { not outmatches_throne(world, house) }
  }

  claim if result != standing and result is :besieged(house, _) {
    every rival: House {
      faction_strength(world, rival) <= faction_strength(world, house)
    }
  }

  if standing is :besieged(house, _) and outmatches_throne(world, house) { return standing }
  threats = House.all.filter(house => outmatches_throne(world, house))
  strongest = threats.min_by(house => -faction_strength(world, house)) else return :secure
  :besieged(strongest, siege_seconds)
}

pub fn Reign.gather(edit self, amount: Size) {
  if @is_over() { return }
  @force = min(@force + amount, most_force)
}

pub fn Reign.pass_second(edit self) {
  // Time deposes nobody until that same faction's siege has run out.
  claim if @standing is :deposed(house) and not (old self).is_over() {
    old @standing == :besieged(house, 1)
  }

  // And no faction that outmatches the throne is overlooked.
  claim if @standing is :secure {
    every house: House { not outmatches_throne(@world, house) }
  }

  claim if old @standing is not :deposed(_) { @world.now == old @world.now + 1 }
  claim @world.family == old @world.family
  claim @world.gifts == old @world.gifts and @world.feasts == old @world.feasts

  if @is_over() { return }
  @gather(income(@world))
  @world.pass_second()
  @standing = match @standing {
    :besieged(house, seconds_left) if outmatches_throne(@world, house) => if seconds_left == 1 {
      :deposed(house)
    } else {
      :besieged(house, seconds_left - 1)
    }
    else => review(@world, :secure)
  }
}

pub fn Reign.can_pay(self, price: Force) -> Bool { not @is_over() and price <= @force }

// A ruler who held nothing isn't in the tree, but still has a name.
pub fn Reign.is_name_taken(self, name: Str) -> Bool {
  name == @ruler or @world.family.members.any(deity => deity.name == name)
}

// Each of these four deeds returns whether it was done. One that's refused changes nothing.
pub fn Reign.marry(edit self, couple: Couple, calling: Domain, child_name: Str) -> Bool {
  proved require not @is_name_taken(child_name)
  spec elders = old @world.family
  spec price = marriage_price(elders)
  spec is_reigning = old @standing is not :deposed(_)
  claim result == (is_reigning and price <= old @force and elders.can_call(couple, calling))
  claim if result { @force == old @force - price } else { identical(self, old self) }

  // One child is born, now, with the parents, the calling and the name that were chosen.
  claim if result {
    @world.family.members.size == elders.members.size + 1
      and @world.family.members.last() is some(child)
      and child.parents == couple
      and child.domains[0] == calling
      and child.name == child_name
      and child.born_at == @world.now
  }

  claim every id, elder in elders.members { @world.family.members.get(id) == elder }
  claim @world.gifts == old @world.gifts and @world.feasts == old @world.feasts

  cost = marriage_price(@world.family)
  if not @can_pay(cost) or not @world.family.can_call(couple, calling) { return false }
  @force -= cost
  @world.add_child(couple, calling, child_name)
  @standing = review(@world, @standing)
  true
}

pub fn Reign.give(edit self, domain: Domain, id: DeityId) -> Bool {
  spec before = old @world
  spec is_reigning = old @standing is not :deposed(_)
  claim result == (is_reigning and before.can_give(domain, id))
  claim if result {
    @world.gifts == before.gifts + [Gift { domain, holder: id, at: before.now }]
  } else {
    identical(self, old self)
  }

  // A gift always takes effect: that child holds the domain, and has all of its patience again.
  claim if result { @world.holder(domain) == id and neglect(@world, id) == 0 }
  claim @force == old @force and @world.family == before.family and @world.feasts == before.feasts

  if @is_over() or not @world.can_give(domain, id) { return false }
  @world.give(domain, id)
  @standing = review(@world, @standing)
  true
}

pub fn Reign.take_back(edit self, domain: Domain) -> Bool {
  spec before = old @world
  claim result
    == (old @standing is not :deposed(_)
      and before.gifts.any(gift => gift.domain == domain)
      and not before.retractions.any(it => it.gift.domain == domain))

  // The gifts are as if that one had never been made, and it's recorded as taken back, now.
  claim if result {
    @world.gifts == before.gifts.filter(gift => gift.domain != domain)
      and @world.retractions.last() is some(latest)
      and @world.retractions == before.retractions + [latest]
      and before.gifts.has(latest.gift)
      and latest.gift.domain == domain
      and latest.at == before.now
  } else {
    identical(self, old self)
  }

  // The ruler has the domain, nobody else loses one, and it costs nothing.
  claim if result { @world.throne_holds(domain) }
  claim every other: Domain {
    other == domain or @world.holder(other) == before.holder(other)
  }

  claim @force == old @force and @world.family == before.family and @world.feasts == before.feasts

  if @is_over() or not @world.can_take_back(domain) { return false }
  @world.take_back(domain)
  @standing = review(@world, @standing)
  true
}

pub fn Reign.feast(edit self, house: House) -> Bool {
  spec before = old @world
  spec price = feast_price(before)
  spec is_reigning = old @standing is not :deposed(_)
  claim result == (is_reigning and price <= old @force and not rebels(before, house).is_empty())
  claim if result {
    @force == old @force - price
      and @world.feasts == before.feasts + [Feast { house, at: before.now }]
  } else {
    identical(self, old self)
  }

  // A feast is never wasted: it leaves nobody in that house's faction, or at the gates for it.
  claim if result {
    rebels(@world, house).is_empty() and @standing.challenger() != house
  }

  claim @world.family == before.family and @world.gifts == before.gifts

  cost = feast_price(@world)
  if not @can_pay(cost) or rebels(@world, house).is_empty() { return false }
  @force -= cost
  @world.hold_feast(house)
  @standing = review(@world, @standing)
  true
}

// Yields to the besiegers without waiting for their countdown.
pub fn Reign.open_gates(edit self) {
  claim match old @standing {
    :besieged(house, _) => @standing == :deposed(house)
    else => @standing == old @standing
  }

  // So yielding early keeps just what the besiegers hold now, which waiting might have added to.
  claim identical(@world, old @world) and @force == old @force and @ruler == old @ruler

  if @standing is :besieged(house, _) { @standing = :deposed(house) }
}
