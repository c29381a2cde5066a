// The proof that the siege's banner comes true whatever decrees are on. try_the_decrees states the
// rule, and the rest are its steps and the terms that decrees.stet's claims use.
import ./decrees { Decrees, Stewardship }
import ./domains { Domain, House }
import ./economy { feast_price, income, most_force }
import ./forecast { Fall, Outlook, courtier }
import ./forecast_proof {
  describes, is_kept, keeps_agrees, no_faction_shrinks, strengths_agree, time_changes_nothing,
}
import ./reign { Reign, Standing }
import ./world { Feast, World }

// What the banner says, and the reign after the seconds that were played until a feast or the fall.
pub data Vigil { stewardship: Stewardship, promised: List<Domain>, seconds: Int, later: Reign }

// The page never calls this. It waits out a siege with the decrees at work, by the game's own
// rules.
pub fn try_the_decrees(reign: Reign, decrees: Decrees, roll: u16) -> Vigil {
  require reign.standing is :besieged(_, _)
  claim if reign.standing is :besieged(besiegers, seconds_left) {
    match result.stewardship {
      :feasts_in(seconds) => result.seconds == seconds
        and not result.later.is_over()
        and result.later.world.feasts.last()?.house == besiegers
      else => result.seconds == seconds_left
        and result.later.standing == :deposed(besiegers)
        and result.promised == Domain.all.filter(domain => is_kept(result.later, domain))
    }
  }

  outlook = Outlook(reign)
  fall = outlook.fall()
  stewardship = decrees.stewardship(reign)
  prove reign.standing is :besieged(house, left)
    and fall.victors == house
    and fall.at == reign.world.now + left
  var later = copy reign, seconds = 0
  while not later.is_over() and later.world.feasts.size == reign.world.feasts.size {
    // Either the feast is still to come, or it has just come when it was due.
    invariant seconds >= 0
    invariant if later.world.feasts.size == reign.world.feasts.size {
      has_waited(reign, later, seconds)
        and describes(outlook, later.world)
        and (if stewardship is :feasts_in(due) { seconds < due and not later.is_over() })
    } else {
      stewardship == :feasts_in(seconds)
        and not later.is_over()
        and later.world.feasts.last()?.house == fall.victors
    }

    proof forfeit_stands(reign.world, later.world, fall.victors, fall.at)
    wait_a_second(edit later, decrees, outlook, roll)
    seconds += 1
  }

  promised = outlook.kept_by_waiting()
  prove promised == Domain.all.filter(domain => outlook.keeps(fall, domain))
  if later.is_over() {
    prove later.standing == :deposed(fall.victors) and later.world.now == fall.at
    proof keeps_agrees(outlook, later.world, fall)
    prove every domain: Domain { is_kept(later, domain) == outlook.keeps(fall, domain) }
    proof filter_same(Domain.all, it => outlook.keeps(fall, it), it => is_kept(later, it))
  }

  Vigil { stewardship, promised, seconds, later }
}

// Nothing has happened in a siege, except that these seconds have passed.
spec fn has_waited(before: Reign, after: Reign, seconds: Int) -> Bool {
  is_same_court(before.world, after.world)
    and after.world.now == before.world.now + seconds
    and after.force == min(before.force + seconds * income(before.world), most_force)
    and before.standing is :besieged(house, had)
    and match after.standing {
      :besieged(still, left) => still == house and left == had - seconds
      :deposed(victors) => victors == house and had == seconds
      :secure => false
    }
}

spec fn is_same_court(before: World, after: World) -> Bool {
  after.family == before.family and after.gifts == before.gifts and after.feasts == before.feasts
}

fn wait_a_second(edit reign: Reign, decrees: Decrees, outlook: Outlook, roll: u16) {
  proved require describes(outlook, reign.world) and reign.standing is :besieged(_, _)
  spec before = old reign
  claim if before.standing is :besieged(house, left) {
    purse = if left == 1 { Int(before.force) } else { before.force + income(before.world) }
    if is_opposed(decrees, before) and left <= 6 and feast_price(before.world) <= purse {
      reign.world.feasts.size == before.world.feasts.size + 1
        and reign.world.feasts.last()?.house == house
        and not reign.is_over()
    } else {
      has_waited(before, reign, 1) and describes(outlook, reign.world)
    }
  }

  // With no feast the besiegers stay, and the steward's reasons don't change.
  var idle = copy reign
  idle.pass_second()
  proof time_changes_nothing(outlook, before.world, idle.world)
  proof strengths_agree(outlook, before.world)
  proof strengths_agree(outlook, idle.world)
  proof no_faction_shrinks(outlook, before.world.now, idle.world.now)
  prove has_waited(before, idle, 1)
  prove if before.standing is :besieged(house, left) {
    would_forfeit(before.world, house, before.world.now + left)
      == would_forfeit(idle.world, house, before.world.now + left)
  }

  decrees.play_second(edit reign, roll)
}

proof fn forfeit_stands(before: World, after: World, house: House, second: Int) {
  require is_same_court(before, after)
  claim would_forfeit(after, house, second) == would_forfeit(before, house, second)
}

// The steward is on, and these besiegers aren't a house that it leaves be.
pub spec fn is_opposed(decrees: Decrees, reign: Reign) -> Bool {
  decrees.is_on(:steward)
    and reign.standing is :besieged(house, seconds_left)
    and (house != decrees.house
      or would_forfeit(reign.world, house, reign.world.now + seconds_left))
}

// There's peace, or a siege that has only just begun.
pub spec fn is_fresh(standing: Standing) -> Bool { standing is :secure | :besieged(_, 30) }

// Nothing has happened but one feast for this house, at its price.
pub spec fn is_feast(before: Reign, after: Reign, house: House) -> Bool {
  after.force == before.force - feast_price(before.world)
    and after.world.feasts == before.world.feasts + [Feast { house, at: before.world.now }]
    and after.world.family == before.world.family
    and after.world.gifts == before.world.gifts
    and after.world.now == before.world.now
    and is_fresh(after.standing)
}

// Some child of this house who holds a domain will still be loyal at that second.
pub spec fn would_forfeit(world: World, house: House, second: Int) -> Bool {
  any gift in world.gifts {
    world.family.members[gift.holder].house() == house
      and courtier(world, gift.holder).rebels_at > second
  }
}

// Nothing has changed but gifts, each to the youngest child of this house who was born to it.
pub spec fn is_alms(before: Reign, after: Reign, house: House) -> Bool {
  members = before.world.family.members
  after.force == before.force
    and after.world.now == before.world.now
    and after.world.family == before.world.family
    and after.world.feasts == before.world.feasts
    and after.is_over() == before.is_over()
    and after.world.gifts.size >= before.world.gifts.size
    and every place, gift in after.world.gifts {
      if place < before.world.gifts.size {
        gift == before.world.gifts[place]
      } else {
        members[gift.holder].house() == house and every id in gift.holder + 1..members.size {
          members[id].house() != house or not members[id].domains.has(gift.domain)
        }
      }
    }
}
