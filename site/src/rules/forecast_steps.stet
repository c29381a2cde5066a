// The steps that prove warning_comes_true and banner_comes_true, in promises.stet.
import ./domains { Domain, House }
import ./factions {
  faction_holds, faction_strength, is_in_faction, might, patience, strength_of, throne_strength,
}
import ./family { DeityId }
import ./forecast {
  Fall, Outlook, courtier, describes, ends_in, follows_gift, is_challenger, is_kept, is_peace,
  is_reviewed, losses, muster,
}
import ./reign { Reign }
import ./succession { next_reign }
import ./world { Gift, World }

pub fn inheritance(fallen: Reign) -> List<Domain> {
  proved require fallen.is_over()
  claim result == Domain.all.filter(domain => is_kept(fallen, domain))
  claim every domain: Domain { result.has(domain) == is_kept(fallen, domain) }

  next = next_reign(fallen) else panic("a fallen ruler has a successor")
  next.world.throne_domains()
}

pub fn make_gift(edit reign: Reign, outlook: Outlook, after: Outlook, domain: Domain, id: DeityId) {
  proved require not reign.is_over() and reign.world.can_give(domain, id)
  proved require describes(outlook, reign.world) and outlook.now == reign.world.now
  proved require follows_gift(outlook, after, domain, id)
  proved require is_reviewed(after, reign.standing, after.standing)
  claim describes(after, reign.world) and after.now == reign.world.now
  claim after.standing == reign.standing

  spec before = reign
  _ = reign.give(domain, id)
  proof gift_is_foreseen(outlook, after, before.world, reign.world, domain, id)
  proof strengths_agree(after, reign.world)
}

// Plays every second until the fall.
pub fn left_alone(take reign: Reign, outlook: Outlook, fall: Fall) -> Reign {
  proved require describes(outlook, reign.world) and outlook.now == reign.world.now
  proved require outlook.standing == reign.standing
  proved require ends_in(outlook, fall)
  claim result.standing == :deposed(fall.victors) and result.world.now == fall.at
  claim every domain: Domain {
    faction_holds(result.world, fall.victors, domain) == outlook.keeps(fall, domain)
  }

  while not reign.is_over() {
    // The fall that was foreseen at the start is still the one that's coming.
    invariant describes(outlook, reign.world) and is_on_course(reign, outlook, fall)

    stay_on_course(edit reign, outlook, fall)
  }

  proof keeps_agrees(outlook, reign.world, fall)
  reign
}

fn stay_on_course(edit reign: Reign, outlook: Outlook, fall: Fall) {
  proved require describes(outlook, reign.world)
    and is_on_course(reign, outlook, fall)
    and not reign.is_over()
  claim describes(outlook, reign.world)
  claim is_on_course(reign, outlook, fall)

  spec before = reign
  reign.pass_second()

  // A second that passes leaves the outlook true.
  proof time_changes_nothing(outlook, before.world, reign.world)
  proof strengths_agree(outlook, before.world)
  proof strengths_agree(outlook, reign.world)
  proof no_faction_shrinks(outlook, reign.world.now, fall.at - 31)

  // No faction shrinks, so the besiegers stay.
  proof no_faction_shrinks(outlook, before.world.now, reign.world.now)
  prove if before.standing is :besieged(house, _) { reign.standing.challenger() == house }
}

spec fn is_on_course(reign: Reign, outlook: Outlook, fall: Fall) -> Bool {
  now = reign.world.now
  match reign.standing {
    :secure => now < fall.at - 30
      and is_challenger(outlook, fall.victors, fall.at - 30)
      and (now == fall.at - 31 or is_peace(outlook, fall.at - 31))
    :besieged(house, seconds_left) => house == fall.victors and now + seconds_left == fall.at
    :deposed(house) => house == fall.victors and now == fall.at
  }
}

pub proof fn warning_agrees(outlook: Outlook, domain: Domain, id: DeityId) {
  spec after = outlook.after_gift(domain, id)
  spec fall = after.fall()
  spec lost = losses(domain, outlook, outlook.fall(), after, fall)
  claim if outlook.warning(domain, id) returns warning {
    match warning {
      some(it) => it.victors == fall.victors
        and it.seconds == fall.at - outlook.now
        and it.lost == lost
        and not lost.is_empty()
      none => lost.is_empty()
    }
  }
}

pub proof fn banner_agrees(outlook: Outlook, fall: Fall, patient: Reign, hasty: Reign) {
  require outlook.fall() == fall and outlook.now <= fall.at
  require every domain: Domain { is_kept(patient, domain) == outlook.keeps(fall, domain) }
  require describes(outlook, hasty.world)
    and hasty.world.now == outlook.now
    and hasty.standing == :deposed(fall.victors)
  claim outlook.kept_by_waiting() == Domain.all.filter(domain => is_kept(patient, domain))
  claim every domain: Domain {
    outlook.lost_by_yielding().has(domain)
      == (is_kept(patient, domain) and not is_kept(hasty, domain))
  }

  claim every domain: Domain { not is_kept(hasty, domain) or is_kept(patient, domain) }

  // Yielding is the same fall, only earlier. Nobody leaves a faction in between, so it keeps no
  // more.
  early_fall = Fall { victors: fall.victors, at: outlook.now }
  keeps_agrees(outlook, hasty.world, early_fall)
  prove every domain: Domain { is_kept(hasty, domain) == outlook.keeps(early_fall, domain) }
  prove every domain: Domain {
    not outlook.keeps(early_fall, domain) or outlook.keeps(fall, domain)
  }

  count_agrees(outlook, fall, patient)

  // Spelling out the filter spares the prover a long search.
  prove outlook.lost_by_yielding()
    == Domain.all.filter(it => outlook.keeps(fall, it) and not outlook.keeps(early_fall, it))
}

pub proof fn count_agrees(outlook: Outlook, fall: Fall, fallen: Reign) {
  require outlook.fall() == fall
  require every domain: Domain { is_kept(fallen, domain) == outlook.keeps(fall, domain) }
  claim outlook.kept_by_waiting() == Domain.all.filter(domain => is_kept(fallen, domain))

  filter_same(Domain.all, it => outlook.keeps(fall, it), it => is_kept(fallen, it))
}

proof fn courtier_agrees(world: World, id: DeityId, house: House) {
  require id < world.family.members.size
  claim courtier(world, id).is_in_faction(house, world.now) == is_in_faction(world, id, house)
}

pub proof fn strengths_agree(outlook: Outlook, world: World) {
  require describes(outlook, world)
  claim every house: House {
    if faction_strength(world, house) returns strength {
      strength == muster(outlook.courtiers, house, world.now)
    }
  } by {
    eldest_agree(outlook, world, house, outlook.courtiers.size)
  }
}

// The same, by induction on how many of the deities are counted.
proof fn eldest_agree(outlook: Outlook, world: World, house: House, count: Size) {
  require describes(outlook, world) and count <= outlook.courtiers.size
  claim muster(outlook.courtiers[..count], house, world.now)
    == world.family.ids()[..count]
      .filter(id => is_in_faction(world, id, house))
      .sum(id => strength_of(world, id))

  if count > 0 {
    eldest_agree(outlook, world, house, count - 1)
    courtier_agrees(world, count - 1, house)
    prove muster(outlook.courtiers[..count], house, world.now)
      == muster(outlook.courtiers[..count - 1], house, world.now)
        + if is_in_faction(world, count - 1, house) { strength_of(world, count - 1) } else { 0 }
    prove world.family.ids()[..count] == world.family.ids()[..count - 1] + [count - 1]
  }
}

pub proof fn keeps_agrees(outlook: Outlook, world: World, fall: Fall) {
  require describes(outlook, world) and world.now == fall.at
  claim every domain: Domain {
    faction_holds(world, fall.victors, domain) == outlook.keeps(fall, domain)
  }

  prove every gift in world.gifts {
    outlook.courtiers[gift.holder].is_in_faction(fall.victors, fall.at)
      == is_in_faction(world, gift.holder, fall.victors)
  }
}

pub proof fn no_faction_shrinks(outlook: Outlook, earlier: Int, later: Int) {
  claim every house: House {
    earlier > later
      or muster(outlook.courtiers, house, earlier) <= muster(outlook.courtiers, house, later)
  }
}

pub proof fn time_changes_nothing(outlook: Outlook, before: World, after: World) {
  require describes(outlook, before)
  require after.family == before.family
    and after.gifts == before.gifts
    and after.feasts == before.feasts
  claim describes(outlook, after)
}

proof fn gift_is_foreseen(
  outlook: Outlook,
  after: Outlook,
  world: World,
  given: World,
  domain: Domain,
  id: DeityId,
) {
  require describes(outlook, world) and outlook.now == world.now and world.can_give(domain, id)
  require follows_gift(outlook, after, domain, id)
  require given.family == world.family and given.feasts == world.feasts and given.now == world.now
  require given.gifts == world.gifts + [Gift { domain, holder: id, at: world.now }]
  claim describes(after, given)

  gift_weakens_throne(world, given, domain, id)
  prove every other in 0..after.courtiers.size {
    after.courtiers[other] == courtier(given, other)
  } by {
    gift_changes_one_courtier(world, given, domain, id, other)
  }
}

proof fn gift_weakens_throne(before: World, after: World, domain: Domain, id: DeityId) {
  require before.can_give(domain, id) and after.family == before.family
  require after.gifts == before.gifts + [Gift { domain, holder: id, at: before.now }]
  claim throne_strength(after) == throne_strength(before) - might(domain)

  prove every other: Domain {
    after.throne_holds(other) == (before.throne_holds(other) and other != domain)
  }

  one_domain_fewer(before, after, domain, Domain.all.size)
}

// The same, by induction on how many of the domains are counted.
proof fn one_domain_fewer(before: World, after: World, domain: Domain, count: Size) {
  require count <= Domain.all.size and before.throne_holds(domain)
  require every other: Domain {
    after.throne_holds(other) == (before.throne_holds(other) and other != domain)
  }

  claim Domain.all[..count].filter(other => after.throne_holds(other)).sum(might)
    == Domain.all[..count].filter(other => before.throne_holds(other)).sum(might)
      - if Int(domain) < count { might(domain) } else { 0 }

  if count > 0 { one_domain_fewer(before, after, domain, count - 1) }
}

proof fn gift_changes_one_courtier(
  before: World,
  after: World,
  domain: Domain,
  id: DeityId,
  other: DeityId,
) {
  require other < before.family.members.size
  require after.family == before.family
    and after.feasts == before.feasts
    and after.now == before.now
  require after.gifts == before.gifts + [Gift { domain, holder: id, at: before.now }]

  spec was = courtier(before, other)
  claim courtier(after, other).faction == was.faction
  claim courtier(after, other).rebels_at
    == if other == id { before.now + patience } else { was.rebels_at }
  claim courtier(after, other).strength
    == was.strength + if other == id { might(domain) } else { 0 }
}
