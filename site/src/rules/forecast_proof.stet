// The proofs that a gift's warning and the siege's banner come true. try_both_falls and
// try_both_answers state the rules, and the rest are their steps.
import ./domains { Domain, House }
import ./factions {
  faction_holds, faction_strength, is_in_faction, might, patience, strength_of, throne_strength,
}
import ./family { DeityId }
import ./forecast { Courtier, Fall, Outlook, Warning, courtier, losses }
import ./reign { Reign, Standing }
import ./succession { next_reign }
import ./world { Gift, World }

// A warning, the reign that falls after its gift, and the one that falls without it.
pub data Trial { warning: Warning?, generous: Reign, idle: Reign }

pub spec fn is_kept(fallen: Reign, domain: Domain) -> Bool {
  fallen.standing is :deposed(victors) and faction_holds(fallen.world, victors, domain)
}

// The page never calls this. It makes the gift and plays both falls by the game's own rules, so
// that its claims can set the page's warning against what then happens.
pub fn try_both_falls(reign: Reign, domain: Domain, id: DeityId) -> Trial {
  require not reign.is_over() and reign.world.can_give(domain, id)
  claim if result.warning is some(warning) {
    result.generous.standing == :deposed(warning.victors)
      and result.generous.world.now == reign.world.now + warning.seconds
      and not warning.lost.is_empty()
  }

  claim every other: Domain {
    (result.warning is some(warning) and warning.lost.has(other))
      == ((other == domain or is_kept(result.idle, other)) and not is_kept(result.generous, other))
  }

  outlook = Outlook(reign)
  after = outlook.after_gift(domain, id)
  var generous = copy reign
  make_gift(edit generous, outlook, after, domain, id)
  (fall, fall_without) = (after.fall(), outlook.fall())
  warning = outlook.warning(domain, id)
  prove if warning is some(it) {
    it.victors == fall.victors and it.seconds == fall.at - outlook.now and not it.lost.is_empty()
  }

  lost = losses(domain, outlook, fall_without, after, fall)
  prove if warning is some(it) { it.lost == lost } else { lost.is_empty() }
  Trial {
    warning,
    generous: left_alone(generous, after, fall),
    idle: left_alone(reign, outlook, fall_without),
  }
}

// What the banner says, the second at which waiting ends, and the domains that the next ruler
// begins with after each answer.
pub data SiegeTrial {
  promised: List<Domain>,
  cautioned: List<Domain>,
  fell_at: Int,
  by_waiting: List<Domain>,
  by_yielding: List<Domain>,
}

// The page never calls this either. It both waits out a siege and opens the gates, by the game's
// own rules, and begins the next reign after each.
pub fn try_both_answers(reign: Reign) -> SiegeTrial {
  require reign.standing is :besieged(_, _)
  claim if reign.standing is :besieged(_, seconds_left) {
    result.fell_at == reign.world.now + seconds_left
  }

  claim result.promised == result.by_waiting
  claim every domain: Domain {
    result.by_yielding.has(domain)
      == (result.by_waiting.has(domain) and not result.cautioned.has(domain))
  }

  // Nobody is cautioned about a domain that they'd lose anyway.
  claim every domain in result.cautioned { result.by_waiting.has(domain) }

  outlook = Outlook(reign)
  fall = outlook.fall()
  patient = left_alone(reign, outlook, fall)
  var hasty = copy reign
  hasty.open_gates()

  // Yielding is the same fall, only earlier. Nobody leaves a faction in between, so it keeps no
  // more.
  early_fall = Fall { victors: fall.victors, at: outlook.now }
  proof keeps_agrees(outlook, reign.world, early_fall)
  prove every domain: Domain { is_kept(patient, domain) == outlook.keeps(fall, domain) }
  prove every domain: Domain { is_kept(hasty, domain) == outlook.keeps(early_fall, domain) }
  prove every domain: Domain {
    not outlook.keeps(early_fall, domain) or outlook.keeps(fall, domain)
  }

  promised = outlook.kept_by_waiting()
  prove promised == Domain.all.filter(domain => outlook.keeps(fall, domain))
  proof filter_same(Domain.all, it => outlook.keeps(fall, it), it => is_kept(patient, it))
  cautioned = outlook.lost_by_yielding()

  // Spelling out the filter spares the prover a long search.
  prove cautioned
    == Domain.all.filter(it => outlook.keeps(fall, it) and not outlook.keeps(early_fall, it))
  prove every domain: Domain {
    cautioned.has(domain) == (outlook.keeps(fall, domain) and not outlook.keeps(early_fall, domain))
  }

  SiegeTrial {
    promised,
    cautioned,
    fell_at: patient.world.now,
    by_waiting: inheritance(patient),
    by_yielding: inheritance(hasty),
  }
}

fn inheritance(fallen: Reign) -> List<Domain> {
  proved require fallen.is_over()
  claim result == Domain.all.filter(domain => is_kept(fallen, domain))
  claim every domain: Domain { result.has(domain) == is_kept(fallen, domain) }

  next = next_reign(fallen) else panic("a fallen ruler has a successor")
  next.world.throne_domains()
}

fn make_gift(edit reign: Reign, outlook: Outlook, after: Outlook, domain: Domain, id: DeityId) {
  proved require not reign.is_over() and reign.world.can_give(domain, id)
  proved require describes(outlook, reign.world) and outlook.now == reign.world.now
  proved require follows_gift(outlook, after, domain, id)
  proved require is_reviewed(after, reign.standing, after.standing)
  claim describes(after, reign.world) and after.now == reign.world.now
  claim after.standing == reign.standing

  spec before = reign
  _ = reign.give(domain, id)
  proof gift_is_foreseen(outlook, after, before.world, reign.world, domain, id)
  proof strengths_agree(after, reign.world)
}

// Plays every second until the fall.
fn left_alone(take reign: Reign, outlook: Outlook, fall: Fall) -> Reign {
  proved require describes(outlook, reign.world) and outlook.now == reign.world.now
  proved require outlook.standing == reign.standing
  proved require ends_in(outlook, fall)
  claim result.standing == :deposed(fall.victors) and result.world.now == fall.at
  claim every domain: Domain {
    faction_holds(result.world, fall.victors, domain) == outlook.keeps(fall, domain)
  }

  while not reign.is_over() {
    // The fall that was foreseen at the start is still the one that's coming.
    invariant describes(outlook, reign.world) and is_on_course(reign, outlook, fall)

    play_second(edit reign, outlook, fall)
  }

  proof keeps_agrees(outlook, reign.world, fall)
  reign
}

fn play_second(edit reign: Reign, outlook: Outlook, fall: Fall) {
  proved require describes(outlook, reign.world)
    and is_on_course(reign, outlook, fall)
    and not reign.is_over()
  claim describes(outlook, reign.world)
  claim is_on_course(reign, outlook, fall)

  spec before = reign
  reign.pass_second()

  // A second that passes leaves the outlook true.
  proof time_changes_nothing(outlook, before.world, reign.world)
  proof strengths_agree(outlook, before.world)
  proof strengths_agree(outlook, reign.world)
  proof no_faction_shrinks(outlook, before.world.now, reign.world.now)
  proof no_faction_shrinks(outlook, reign.world.now, fall.at - 31)

  // No faction shrinks, so the besiegers stay.
  prove if before.standing is :besieged(house, _) { reign.standing.challenger() == house }
}

// The outlook is true of this world. Time alone doesn't change that.
pub spec fn describes(outlook: Outlook, world: World) -> Bool {
  outlook.throne == throne_strength(world)
    and outlook.gifts == world.gifts
    and outlook.courtiers.size == world.family.members.size
    and every id in 0..outlook.courtiers.size { outlook.courtiers[id] == courtier(world, id) }
}

// A faction's strength at some second, in numbers that can't overflow.
pub spec fn muster(courtiers: [Courtier], house: House, second: Int) -> Int {
  courtiers.sum(it => if it.faction == house and it.rebels_at <= second {
    it.strength + (second - it.rebels_at) / 10
  } else {
    0
  })
}

pub spec fn is_peace(outlook: Outlook, second: Int) -> Bool {
  every house: House { muster(outlook.courtiers, house, second) <= outlook.throne }
}

// This faction outmatches the throne, and is the first of the strongest.
pub spec fn is_challenger(outlook: Outlook, house: House, second: Int) -> Bool {
  strength = muster(outlook.courtiers, house, second)
  strength > outlook.throne and every rival: House {
    muster(outlook.courtiers, rival, second) < strength
      or (muster(outlook.courtiers, rival, second) == strength and Int(house) <= Int(rival))
  }
}

// A siege runs its course. In peace, the next one begins 30 seconds before the fall.
pub spec fn ends_in(outlook: Outlook, fall: Fall) -> Bool {
  match outlook.standing {
    :deposed(house) => fall.victors == house and fall.at == outlook.now
    :besieged(house, seconds_left) =>
      fall.victors == house and fall.at == outlook.now + seconds_left
    :secure => fall.at > outlook.now + 30
      and is_challenger(outlook, fall.victors, fall.at - 30)
      and (fall.at == outlook.now + 31 or is_peace(outlook, fall.at - 31))
  }
}

spec fn is_on_course(reign: Reign, outlook: Outlook, fall: Fall) -> Bool {
  now = reign.world.now
  match reign.standing {
    :secure => now < fall.at - 30
      and is_challenger(outlook, fall.victors, fall.at - 30)
      and (now == fall.at - 31 or is_peace(outlook, fall.at - 31))
    :besieged(house, seconds_left) => house == fall.victors and now + seconds_left == fall.at
    :deposed(house) => house == fall.victors and now == fall.at
  }
}

pub spec fn follows_gift(before: Outlook, after: Outlook, domain: Domain, id: DeityId) -> Bool {
  was = before.courtiers[id]
  after.now == before.now
    and after.throne == before.throne - might(domain)
    and after.gifts == before.gifts + [Gift { domain, holder: id, at: before.now }]
    and after.courtiers.size == before.courtiers.size
    and after.courtiers[id].faction == was.faction
    and after.courtiers[id].rebels_at == before.now + 90
    and after.courtiers[id].strength == was.strength + might(domain)
    and (every other in 0..after.courtiers.size {
      other == id or after.courtiers[other] == before.courtiers[other]
    })
}

// A siege goes on while its faction is the stronger side, and otherwise any challenger begins one.
pub spec fn is_reviewed(outlook: Outlook, before: Standing, after: Standing) -> Bool {
  if before is :besieged(house, _)
      and muster(outlook.courtiers, house, outlook.now) > outlook.throne {
    return after == before
  }

  match after {
    :secure => is_peace(outlook, outlook.now)
    :besieged(house, seconds_left) =>
      seconds_left == 30 and is_challenger(outlook, house, outlook.now)
    :deposed(_) => false
  }
}

proof fn courtier_agrees(world: World, id: DeityId, house: House) {
  require id < world.family.members.size
  claim courtier(world, id).is_in_faction(house, world.now) == is_in_faction(world, id, house)
}

pub proof fn strengths_agree(outlook: Outlook, world: World) {
  require describes(outlook, world)
  claim every house: House {
    if faction_strength(world, house) returns strength {
      strength == muster(outlook.courtiers, house, world.now)
    }
  } by {
    eldest_agree(outlook, world, house, outlook.courtiers.size)
  }
}

// The same, by induction on how many of the deities are counted.
proof fn eldest_agree(outlook: Outlook, world: World, house: House, count: Size) {
  require describes(outlook, world) and count <= outlook.courtiers.size
  claim muster(outlook.courtiers[..count], house, world.now)
    == world.family.ids()[..count]
      .filter(id => is_in_faction(world, id, house))
      .sum(id => strength_of(world, id))

  if count > 0 {
    eldest_agree(outlook, world, house, count - 1)
    courtier_agrees(world, count - 1, house)
    prove muster(outlook.courtiers[..count], house, world.now)
      == muster(outlook.courtiers[..count - 1], house, world.now)
        + if is_in_faction(world, count - 1, house) { strength_of(world, count - 1) } else { 0 }
    prove world.family.ids()[..count] == world.family.ids()[..count - 1] + [count - 1]
  }
}

pub proof fn keeps_agrees(outlook: Outlook, world: World, fall: Fall) {
  require describes(outlook, world) and world.now == fall.at
  claim every domain: Domain {
    faction_holds(world, fall.victors, domain) == outlook.keeps(fall, domain)
  }

  prove every gift in world.gifts {
    outlook.courtiers[gift.holder].is_in_faction(fall.victors, fall.at)
      == is_in_faction(world, gift.holder, fall.victors)
  }
}

pub proof fn no_faction_shrinks(outlook: Outlook, earlier: Int, later: Int) {
  claim every house: House {
    earlier > later
      or muster(outlook.courtiers, house, earlier) <= muster(outlook.courtiers, house, later)
  }
}

pub proof fn time_changes_nothing(outlook: Outlook, before: World, after: World) {
  require describes(outlook, before)
  require after.family == before.family
    and after.gifts == before.gifts
    and after.feasts == before.feasts
  claim describes(outlook, after)
}

proof fn gift_is_foreseen(
  outlook: Outlook,
  after: Outlook,
  world: World,
  given: World,
  domain: Domain,
  id: DeityId,
) {
  require describes(outlook, world) and outlook.now == world.now and world.can_give(domain, id)
  require follows_gift(outlook, after, domain, id)
  require given.family == world.family and given.feasts == world.feasts and given.now == world.now
  require given.gifts == world.gifts + [Gift { domain, holder: id, at: world.now }]
  claim describes(after, given)

  gift_weakens_throne(world, given, domain, id)
  prove every other in 0..after.courtiers.size {
    after.courtiers[other] == courtier(given, other)
  } by {
    gift_changes_one_courtier(world, given, domain, id, other)
  }
}

proof fn gift_weakens_throne(before: World, after: World, domain: Domain, id: DeityId) {
  require before.can_give(domain, id) and after.family == before.family
  require after.gifts == before.gifts + [Gift { domain, holder: id, at: before.now }]
  claim throne_strength(after) == throne_strength(before) - might(domain)

  prove every other: Domain {
    after.throne_holds(other) == (before.throne_holds(other) and other != domain)
  }

  one_domain_fewer(before, after, domain, Domain.all.size)
}

// The same, by induction on how many of the domains are counted.
proof fn one_domain_fewer(before: World, after: World, domain: Domain, count: Size) {
  require count <= Domain.all.size and before.throne_holds(domain)
  require every other: Domain {
    after.throne_holds(other) == (before.throne_holds(other) and other != domain)
  }

  claim Domain.all[..count].filter(other => after.throne_holds(other)).sum(might)
    == Domain.all[..count].filter(other => before.throne_holds(other)).sum(might)
      - if Int(domain) < count { might(domain) } else { 0 }

  if count > 0 { one_domain_fewer(before, after, domain, count - 1) }
}

proof fn gift_changes_one_courtier(
  before: World,
  after: World,
  domain: Domain,
  id: DeityId,
  other: DeityId,
) {
  require other < before.family.members.size
  require after.family == before.family
    and after.feasts == before.feasts
    and after.now == before.now
  require after.gifts == before.gifts + [Gift { domain, holder: id, at: before.now }]

  spec was = courtier(before, other)
  claim courtier(after, other).faction == was.faction
  claim courtier(after, other).rebels_at
    == if other == id { before.now + patience } else { was.rebels_at }
  claim courtier(after, other).strength
    == was.strength + if other == id { might(domain) } else { 0 }
}
