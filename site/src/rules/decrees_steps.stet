// The steps that prove stewardship_comes_true, in promises.stet.
import ./decrees { Decrees, Stewardship, is_opposed, would_forfeit }
import ./domains { Domain, House }
import ./economy { feast_price, income, most_force }
import ./forecast { Fall, Outlook, describes, is_kept }
import ./forecast_steps {
  count_agrees, keeps_agrees, no_faction_shrinks, strengths_agree, time_changes_nothing,
}
import ./reign { Reign }
import ./world { World }

// Either the feast is still to come, or it has just come when it was due.
pub spec fn is_going_to_plan(
  before: Reign,
  later: Reign,
  seconds: Int,
  outlook: Outlook,
  stewardship: Stewardship,
) -> Bool {
  if seconds < 0 { return false }
  if later.world.feasts.size == before.world.feasts.size {
    is_overdue = stewardship is :feasts_in(due) and (seconds >= due or later.is_over())
    has_waited(before, later, seconds) and describes(outlook, later.world) and not is_overdue
  } else {
    stewardship == :feasts_in(seconds)
      and not later.is_over()
      and later.world.feasts.last()?.house == before.standing.challenger()
  }
}

// Nothing has happened in a siege, except that these seconds have passed.
spec fn has_waited(before: Reign, after: Reign, seconds: Int) -> Bool {
  is_same_court(before.world, after.world)
    and after.world.now == before.world.now + seconds
    and after.force == min(before.force + seconds * income(before.world), most_force)
    and before.standing is :besieged(house, had)
    and match after.standing {
      :besieged(still, left) => still == house and left == had - seconds
      :deposed(victors) => victors == house and had == seconds
      :secure => false
    }
}

spec fn is_same_court(before: World, after: World) -> Bool {
  after.family == before.family and after.gifts == before.gifts and after.feasts == before.feasts
}

pub fn wait_a_second(edit reign: Reign, decrees: Decrees, outlook: Outlook, roll: u16) {
  proved require describes(outlook, reign.world) and reign.standing is :besieged(_, _)
  spec before = old reign
  claim if before.standing is :besieged(house, left) {
    purse = if left == 1 { Int(before.force) } else { before.force + income(before.world) }
    if is_opposed(decrees, before) and left <= 6 and feast_price(before.world) <= purse {
      reign.world.feasts.size == before.world.feasts.size + 1
        and reign.world.feasts.last()?.house == house
        and not reign.is_over()
    } else {
      has_waited(before, reign, 1) and describes(outlook, reign.world)
    }
  }

  // With no feast the besiegers stay, and the steward's reasons don't change.
  var idle = copy reign
  idle.pass_second()
  proof time_changes_nothing(outlook, before.world, idle.world)
  proof strengths_agree(outlook, before.world)
  proof strengths_agree(outlook, idle.world)
  proof no_faction_shrinks(outlook, before.world.now, idle.world.now)
  prove has_waited(before, idle, 1)
  prove if before.standing is :besieged(house, left) {
    would_forfeit(before.world, house, before.world.now + left)
      == would_forfeit(idle.world, house, before.world.now + left)
  }

  decrees.govern_a_second(edit reign, roll)
}

pub proof fn forfeit_stands(before: World, after: World, house: House, second: Int) {
  require is_same_court(before, after)
  claim would_forfeit(after, house, second) == would_forfeit(before, house, second)
}

pub proof fn fall_keeps_the_count(outlook: Outlook, fall: Fall, fallen: Reign) {
  require outlook.fall() == fall and describes(outlook, fallen.world)
  require fallen.standing == :deposed(fall.victors) and fallen.world.now == fall.at
  claim outlook.kept_by_waiting() == Domain.all.filter(domain => is_kept(fallen, domain))

  count_agrees(outlook, fall, fallen)
}
