// One age of the world: its family, and what the ruler has given them.
import json { Json }
import ./domains { Domain, House }
import ./family { Couple, DeityId, Family }

// Times are in seconds since the reign began.
pub data Gift { domain: Domain, holder: DeityId, at: Size }
pub data Feast { house: House, at: Size }
pub Gift is Json
pub Feast is Json

// A gift that was taken back. Many deeds can share a second, so to keep them in order it has the
// gift's `place` among those that were held then, and the number of `gifts_made` by then.
pub data Retraction { gift: Gift, at: Size, place: Size, gifts_made: Size }
pub Retraction is Json

pub type World {
  pub readonly family: Family,
  // Those that are still held. One that's taken back leaves this list, and so counts for nothing.
  pub readonly gifts: List<Gift> = [],
  pub readonly retractions: List<Retraction> = [],
  pub readonly feasts: List<Feast> = [],
  pub readonly now: Size = 0,
}
  // A domain is only ever given to a child who was born to it.
  claim every gift in @gifts { is_heir(@family, gift.holder, gift.domain) }
  // No domain has two holders.
  // allow(slow-guard): There can be no more gifts than there are domains.
  claim every later in 0..@gifts.size {
    every earlier in 0..later { @gifts[earlier].domain != @gifts[later].domain }
  }
  // Nothing is dated in the future, and no gift comes before its holder's birth.
  claim every deity in @family.members { deity.born_at <= @now }
  claim every gift in @gifts { @family.members[gift.holder].born_at <= gift.at <= @now }
  claim every feast in @feasts { feast.at <= @now }
  // Gifts and feasts are listed as they happened, so the last is the latest.
  claim every i in 1..@gifts.size { @gifts[i - 1].at <= @gifts[i].at }
  claim every i in 1..@feasts.size { @feasts[i - 1].at <= @feasts[i].at }
  // No domain is taken back twice.
  // allow(slow-guard): There can be no more retractions than there are domains.
  claim every later in 0..@retractions.size {
    every earlier in 0..later {
      @retractions[earlier].gift.domain != @retractions[later].gift.domain
    }
  }
  // What was taken back could have been given, and has its place among the reign's gifts. Of
  // the `gifts_made` by then, `i` had been taken back, so `place` is below the number still held.
  // And no more had been made than have been by now. The story puts each back by these two numbers.
  claim every i, it in @retractions {
    is_heir(@family, it.gift.holder, it.gift.domain)
      and @family.members[it.gift.holder].born_at <= it.gift.at <= it.at <= @now
      and i < it.gifts_made - it.place
      and it.gifts_made - @retractions.size <= @gifts.size
  }
  // Retractions are listed as they happened too, and no domain was given again before its own.
  claim every i in 1..@retractions.size { @retractions[i - 1].at <= @retractions[i].at }
  // allow(slow-guard): Neither list is longer than the list of domains.
  claim every it in @retractions {
    every gift in @gifts { gift.domain != it.gift.domain or it.at <= gift.at }
  }
  // No retraction is ever forgotten.
  claim every method {
    every i in 0..old @retractions.size { @retractions.get(i) == (old @retractions)[i] }
  }

pub World is Json

fn is_heir(family: Family, id: DeityId, domain: Domain) -> Bool {
  family.founder_count <= id < family.members.size
    and family.members[id].domains.has(domain)
    and not domain.is_primordial()
}

// An age begins with only its founders.
pub fn World.new(take family: Family) -> World {
  proved require family.child_count() == 0

  World { family }
}

pub fn World.holder(self, domain: Domain) -> DeityId? {
  claim (result is none) == every gift in @gifts { gift.domain != domain }
  claim every gift in @gifts { gift.domain != domain or result == gift.holder }

  @gifts.first_where(gift => gift.domain == domain)?.holder
}

// Each domain that's born into the world is the ruler's, until it's given away.
pub fn World.throne_holds(self, domain: Domain) -> Bool {
  claim result
    == (domain is not :earth | :night
      and @family.members.any(deity => deity.domains.has(domain))
      and not @gifts.any(gift => gift.domain == domain))

  @family.has(domain) and not domain.is_primordial() and @holder(domain) is none
}

pub fn World.throne_domains(self) -> List<Domain> {
  Domain.all.filter(domain => @throne_holds(domain))
}

pub fn World.held_by(self, id: DeityId) -> List<Domain> {
  claim every domain: Domain { result.has(domain) == (@holder(domain) == id) }
  claim result.size == @gifts.count(gift => gift.holder == id)

  @gifts.filter(gift => gift.holder == id).map(gift => gift.domain)
}

pub fn World.can_give(self, domain: Domain, id: DeityId) -> Bool {
  // Any domain but Earth and Night can be given to any child who was born to it, if none holds it.
  claim result
    == (domain is not :earth | :night
      and not @gifts.any(gift => gift.domain == domain)
      and @family.members.get(id) is some(deity)
      and deity.parents is not none
      and deity.domains.has(domain))

  @throne_holds(domain) and is_heir(@family, id, domain)
}

pub fn World.give(edit self, domain: Domain, id: DeityId) {
  require @can_give(domain, id)
  claim @holder(domain) == id
  claim every other: Domain {
    other == domain or @holder(other) == (old self).holder(other)
  }

  @gifts.push(Gift { domain, holder: id, at: @now })
}

pub fn World.can_take_back(self, domain: Domain) -> Bool {
  @holder(domain) is not none and not @retractions.any(it => it.gift.domain == domain)
}

pub fn World.take_back(edit self, domain: Domain) {
  require @can_take_back(domain)
  claim @gifts == (old @gifts).filter(gift => gift.domain != domain)
  claim @throne_holds(domain)
  claim every other: Domain {
    other == domain or @holder(other) == (old self).holder(other)
  }

  place = @gifts.find_where(gift => gift.domain == domain) else panic("a child holds it")
  gifts_made = @gifts.size + @retractions.size
  gift = @gifts.remove(place)
  @retractions.push(Retraction { gift, at: @now, place, gifts_made })
}

pub fn World.add_child(edit self, couple: Couple, calling: Domain, name: Str) {
  require @family.can_call(couple, calling)

  @family.add_child(couple, calling, name, @now)
}

pub fn World.hold_feast(edit self, house: House) { @feasts.push(Feast { house, at: @now }) }

pub fn World.pass_second(edit self) { @now += 1 }
