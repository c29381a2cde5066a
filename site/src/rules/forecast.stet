// How a reign ends if the ruler does nothing more, and what a gift or yielding would lose.
//
// The page asks this of every offer in every second, so it doesn't play the seconds out. While
// nothing is done, the throne's strength stays as it is and no faction's shrinks. So the first
// siege is the last, and its beginning can be found by halving.
import ./domains { Domain, House }
import ./factions { faction_holds, might, neglect, patience, seconds_per_grudge, throne_strength }
import ./family { DeityId }
import ./reign { Reign, Standing, siege_seconds }
import ./world { Gift, World }

part forecast_terms

// A deity rebels at the second `rebels_at`, with this much strength. A founder has no faction.
pub data Courtier { faction: House?, rebels_at: Int, strength: Int }

pub fn courtier(world: World, id: DeityId) -> Courtier {
  deity = world.family.members[id]
  Courtier {
    faction: if id < world.family.founder_count { none } else { deity.house() },
    rebels_at: world.now - neglect(world, id) + patience,
    strength: deity.calling().depth + 1 + world.held_by(id).sum(might),
  }
}

pub fn Courtier.is_in_faction(self, house: House, second: Int) -> Bool {
  @faction == house and @rebels_at <= second
}

fn Courtier.strength_for(self, house: House, second: Int) -> Int {
  if not @is_in_faction(house, second) { return 0 }
  @strength + (second - @rebels_at) / seconds_per_grudge
}

// All that decides how a reign ends. It's worked out once, and shared by every offer.
pub type Outlook {
  pub readonly now: Size,
  pub readonly standing: Standing,
  pub readonly throne: Int,
  pub readonly courtiers: List<Courtier>,
  pub readonly gifts: List<Gift>,
}
  claim every courtier in @courtiers { courtier.strength >= 0 }
  claim every gift in @gifts { gift.holder < @courtiers.size }

pub fn Outlook.new(reign: Reign) -> Outlook {
  claim describes(result, reign.world)

  world = reign.world
  Outlook {
    now: world.now,
    standing: reign.standing,
    throne: throne_strength(world),
    courtiers: world.family.ids().map(id => courtier(world, id)),
    gifts: world.gifts,
  }
}

fn Outlook.strength(self, house: House, second: Int) -> Int {
  claim result == muster(@courtiers, house, second)

  @courtiers.sum(courtier => courtier.strength_for(house, second))
}

// The faction that would lay siege at this second, if none had yet.
fn Outlook.challenger(self, second: Int) -> House? {
  claim match result {
    some(house) => is_challenger(self, house, second)
    none => is_peace(self, second)
  }

  House.all
    .filter(house => @strength(house, second) > @throne)
    .min_by(house => -@strength(house, second))
}

pub fn Outlook.after_gift(self, domain: Domain, id: DeityId) -> Outlook {
  claim follows_gift(self, result, domain, id) and is_reviewed(result, @standing, result.standing)

  var after = copy self
  after.gifts.push(Gift { domain, holder: id, at: @now })
  after.throne -= might(domain)
  after.courtiers[id].strength += might(domain)
  after.courtiers[id].rebels_at = @now + patience
  after.standing = match @standing {
    :besieged(house, _) if after.strength(house, @now) > after.throne => @standing
    else => if after.challenger(@now) is some(house) {
      :besieged(house, siege_seconds)
    } else {
      :secure
    }
  }

  after
}

// `at` is in seconds since the reign began.
pub data Fall { victors: House, at: Int }

pub fn Outlook.fall(self) -> Fall {
  claim ends_in(self, result)

  match @standing {
    :deposed(victors) => Fall { victors, at: @now }
    :besieged(victors, seconds_left) => Fall { victors, at: @now + seconds_left }
    :secure => {
      // By then, any one child's grudge would outmatch the throne.
      longest_peace = patience + @throne * seconds_per_grudge
      peace = longest_peace.partition_point(seconds => @challenger(@now + 1 + seconds) is none)
      siege_at = @now + 1 + peace
      victors = @challenger(siege_at) else panic("a ruler who has a child falls in the end")
      Fall { victors, at: siege_at + siege_seconds }
    }
  }
}

pub fn Outlook.keeps(self, fall: Fall, domain: Domain) -> Bool {
  gift = @gifts.first_where(gift => gift.domain == domain) else return false
  @courtiers[gift.holder].is_in_faction(fall.victors, fall.at)
}

// What the next reign begins with, if the ruler does nothing more. A child who's loyal now may have
// joined the victors by then, so this can be more than they hold now.
pub fn Outlook.kept_by_waiting(self) -> List<Domain> {
  fall = @fall()
  Domain.all.filter(domain => @keeps(fall, domain))
}

// During a siege, what waiting would keep and opening the gates now wouldn't.
pub fn Outlook.lost_by_yielding(self) -> List<Domain> {
  fall = @fall()
  early_fall = Fall { victors: fall.victors, at: @now }
  Domain.all.filter(domain => @keeps(fall, domain) and not @keeps(early_fall, domain))
}

// What's lost in a fall to `victors`, after this many more seconds have been played.
pub data Warning { lost: List<Domain>, victors: House, seconds: Int }

// A gift loses its own domain unless its fall keeps that, and whatever else would have been kept
// without it and now isn't.
pub fn losses(
  gift: Domain,
  before: Outlook,
  fall_without: Fall,
  after: Outlook,
  fall: Fall,
) -> List<Domain> {
  claim every domain: Domain {
    result.has(domain)
      == ((domain == gift or before.keeps(fall_without, domain)) and not after.keeps(fall, domain))
  }

  Domain.all.filter(
    domain => (domain == gift or before.keeps(fall_without, domain))
      and not after.keeps(fall, domain)
  )
}

// For a gift that can be made.
pub fn Outlook.warning(self, domain: Domain, id: DeityId) -> Warning? {
  after = @after_gift(domain, id)
  fall = after.fall()
  lost = losses(domain, self, @fall(), after, fall)
  if lost.is_empty() { return none }
  Warning { lost, victors: fall.victors, seconds: fall.at - @now }
}
