// The three promises that the page makes about the future. It never calls these functions. Each
// plays the future out by the game's own rules, so that its claims can set what the page said
// against what then happens. The steps of their proofs are in the two files that end in _steps.
import ./decrees { Decrees, Stewardship }
import ./decrees_steps { fall_keeps_the_count, forfeit_stands, is_going_to_plan, wait_a_second }
import ./domains { Domain }
import ./family { DeityId }
import ./forecast { Outlook, Warning, is_kept }
import ./forecast_steps { banner_agrees, inheritance, left_alone, make_gift, warning_agrees }
import ./reign { Reign }

// A warning, the reign that falls after its gift, and the one that falls without it.
pub data BothFalls { warning: Warning?, generous: Reign, idle: Reign }

// A gift loses just what its warning names, to that faction and in that second.
pub fn warning_comes_true(reign: Reign, domain: Domain, id: DeityId) -> BothFalls {
  require not reign.is_over() and reign.world.can_give(domain, id)
  claim if result.warning is some(warning) {
    result.generous.standing == :deposed(warning.victors)
      and result.generous.world.now == reign.world.now + warning.seconds
      and not warning.lost.is_empty()
  }

  claim every other: Domain {
    (result.warning is some(warning) and warning.lost.has(other))
      == ((other == domain or is_kept(result.idle, other)) and not is_kept(result.generous, other))
  }

  outlook = Outlook(reign)
  after = outlook.after_gift(domain, id)
  var generous = copy reign
  make_gift(edit generous, outlook, after, domain, id)
  (fall, fall_without) = (after.fall(), outlook.fall())
  warning = outlook.warning(domain, id)
  proof warning_agrees(outlook, domain, id)
  BothFalls {
    warning,
    generous: left_alone(generous, after, fall),
    idle: left_alone(reign, outlook, fall_without),
  }
}

// What the banner says, the second at which waiting ends, and the domains that the next ruler
// begins with after each answer.
pub data BothAnswers {
  promised: List<Domain>,
  cautioned: List<Domain>,
  fell_at: Int,
  by_waiting: List<Domain>,
  by_yielding: List<Domain>,
}

// Waiting keeps just what the banner counts. Opening the gates keeps that, less what its caution
// names.
pub fn banner_comes_true(reign: Reign) -> BothAnswers {
  require reign.standing is :besieged(_, _)
  claim if reign.standing is :besieged(_, seconds_left) {
    result.fell_at == reign.world.now + seconds_left
  }

  claim result.promised == result.by_waiting
  claim every domain: Domain {
    result.by_yielding.has(domain)
      == (result.by_waiting.has(domain) and not result.cautioned.has(domain))
  }

  // Nobody is cautioned about a domain that they'd lose anyway.
  claim every domain in result.cautioned { result.by_waiting.has(domain) }

  outlook = Outlook(reign)
  fall = outlook.fall()
  patient = left_alone(reign, outlook, fall)
  var hasty = copy reign
  hasty.open_gates()
  promised = outlook.kept_by_waiting()
  cautioned = outlook.lost_by_yielding()
  proof banner_agrees(outlook, fall, patient, hasty)
  BothAnswers {
    promised,
    cautioned,
    fell_at: patient.world.now,
    by_waiting: inheritance(patient),
    by_yielding: inheritance(hasty),
  }
}

// What the banner says, and the reign after the seconds that were played until a feast or the fall.
pub data FeastOrFall {
  stewardship: Stewardship,
  promised: List<Domain>,
  seconds: Int,
  later: Reign,
}

// Whatever decrees are on, the steward feasts in just the second that the banner names. If it names
// none, the ruler falls as the countdown ends, and keeps what it counts.
pub fn stewardship_comes_true(reign: Reign, decrees: Decrees, roll: u16) -> FeastOrFall {
  require reign.standing is :besieged(_, _)
  claim if reign.standing is :besieged(besiegers, seconds_left) {
    match result.stewardship {
      :feasts_in(seconds) => result.seconds == seconds
        and not result.later.is_over()
        and result.later.world.feasts.last()?.house == besiegers
      else => result.seconds == seconds_left
        and result.later.standing == :deposed(besiegers)
        and result.promised == Domain.all.filter(domain => is_kept(result.later, domain))
    }
  }

  outlook = Outlook(reign)
  fall = outlook.fall()
  stewardship = decrees.stewardship(reign)
  var later = copy reign, seconds = 0
  while not later.is_over() and later.world.feasts.size == reign.world.feasts.size {
    invariant is_going_to_plan(reign, later, seconds, outlook, stewardship)

    proof forfeit_stands(reign.world, later.world, fall.victors, fall.at)
    wait_a_second(edit later, decrees, outlook, roll)
    seconds += 1
  }

  promised = outlook.kept_by_waiting()
  if later.is_over() {
    proof fall_keeps_the_count(outlook, fall, later)
  }

  FeastOrFall { stewardship, promised, seconds, later }
}
