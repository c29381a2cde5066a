// The terms of forecast.stet's claims. They're never built, and mustn't be merged with the code
// that they check.
part of forecast

// The outlook is true of this world. Time alone doesn't change that.
pub spec fn describes(outlook: Outlook, world: World) -> Bool {
  outlook.throne == throne_strength(world)
    and outlook.gifts == world.gifts
    and outlook.courtiers.size == world.family.members.size
    and every id in 0..outlook.courtiers.size { outlook.courtiers[id] == courtier(world, id) }
}

// A faction's strength at some second, in numbers that can't overflow.
pub spec fn muster(courtiers: [Courtier], house: House, second: Int) -> Int {
  courtiers.sum(it => if it.faction == house and it.rebels_at <= second {
    it.strength + (second - it.rebels_at) / 10
  } else {
    0
  })
}

pub spec fn is_peace(outlook: Outlook, second: Int) -> Bool {
  every house: House { muster(outlook.courtiers, house, second) <= outlook.throne }
}

// This faction outmatches the throne, and is the first of the strongest.
pub spec fn is_challenger(outlook: Outlook, house: House, second: Int) -> Bool {
  strength = muster(outlook.courtiers, house, second)
  strength > outlook.throne and every rival: House {
    muster(outlook.courtiers, rival, second) < strength
      or (muster(outlook.courtiers, rival, second) == strength and Int(house) <= Int(rival))
  }
}

// A siege runs its course. In peace, the next one begins 30 seconds before the fall.
pub spec fn ends_in(outlook: Outlook, fall: Fall) -> Bool {
  match outlook.standing {
    :deposed(house) => fall.victors == house and fall.at == outlook.now
    :besieged(house, seconds_left) =>
      fall.victors == house and fall.at == outlook.now + seconds_left
    :secure => fall.at > outlook.now + 30
      and is_challenger(outlook, fall.victors, fall.at - 30)
      and (fall.at == outlook.now + 31 or is_peace(outlook, fall.at - 31))
  }
}

pub spec fn follows_gift(before: Outlook, after: Outlook, domain: Domain, id: DeityId) -> Bool {
  was = before.courtiers[id]
  after.now == before.now
    and after.throne == before.throne - might(domain)
    and after.gifts == before.gifts + [Gift { domain, holder: id, at: before.now }]
    and after.courtiers.size == before.courtiers.size
    and after.courtiers[id].faction == was.faction
    and after.courtiers[id].rebels_at == before.now + 90
    and after.courtiers[id].strength == was.strength + might(domain)
    and (every other in 0..after.courtiers.size {
      other == id or after.courtiers[other] == before.courtiers[other]
    })
}

// A siege goes on while its faction is the stronger side, and otherwise any challenger begins one.
pub spec fn is_reviewed(outlook: Outlook, before: Standing, after: Standing) -> Bool {
  if before is :besieged(house, _)
      and muster(outlook.courtiers, house, outlook.now) > outlook.throne {
    return after == before
  }

  match after {
    :secure => is_peace(outlook, outlook.now)
    :besieged(house, seconds_left) =>
      seconds_left == 30 and is_challenger(outlook, house, outlook.now)
    :deposed(_) => false
  }
}

pub spec fn is_kept(fallen: Reign, domain: Domain) -> Bool {
  fallen.standing is :deposed(victors) and faction_holds(fallen.world, victors, domain)
}
