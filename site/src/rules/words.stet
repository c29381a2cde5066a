// How numbers, lists and the state of the family are put into words.
import ./domains { Domain, House }
import ./factions { is_rebel, neglect, patience, rebels, strength_of }
import ./family { DeityId, Family }
import ./forecast { Warning }
import ./world { World }

// An amount of force. From a million up it's cut short, and never rounded up.
pub fn amount(force: Int) -> Text {
  for (unit, letter) in [(1_000_000_000_000, "T"), (1_000_000_000, "B"), (1_000_000, "M")] {
    if force >= unit {
      return "{force / unit}.{(force % unit / (unit / 100)).zero_pad(2)}{letter}"
    }
  }

  force.with_commas()
}

pub fn duration(seconds: Int) -> Text {
  if seconds < 60 { return "{seconds}s" }
  if seconds < 3600 { return "{seconds / 60}m {seconds % 60}s" }
  "{seconds / 3600}h {seconds % 3600 / 60}m"
}

const ordinals: List<Text> = [
  "First", "Second", "Third", "Fourth", "Fifth", "Sixth", "Seventh", "Eighth", "Ninth", "Tenth",
]

pub fn age_name(ages_before: Size) -> Text {
  ordinal = ordinals.get(ages_before) else return "Age {ages_before + 1}"
  "The {ordinal} Age"
}

// Such as "Sea, Sky and Rain".
pub fn listed(domains: [Domain]) -> Text {
  last = domains.last() else return "nothing"
  others = domains[..domains.size - 1].map(domain => domain.label)
  if others.is_empty() { "{last.label}" } else { "{others.join(", ")} and {last.label}" }
}

pub fn parentage(family: Family, id: DeityId) -> Text {
  deity = family.members[id]
  match deity.parents {
    some(parents) => "{deity.name} is the child of {family.members[parents.first].name} and {family.members[parents.second].name}."
    none if deity.calling().is_primordial() => "{deity.name} came out of the void."
    none => "{deity.name} was born in the age before this one."
  }
}

pub fn temper(world: World, child: DeityId) -> Text {
  if is_rebel(world, child) { return "A rebel, of strength {strength_of(world, child)}" }
  "Loyal for {patience - neglect(world, child)}s more"
}

pub fn warning_words(warning: Warning, has_decrees: Bool) -> Text {
  time = warning.seconds.with_noun("second", "seconds")
  idlers = if has_decrees {
    "you do nothing more, and your decrees do nothing more either"
  } else {
    "you do nothing more"
  }

  "Loses {listed(warning.lost)} if {idlers}: you'd fall to the {warning.victors.faction} in {time} of play."
}

// No warning in this family is longer, whatever is given. A gift can lose only its own domain and
// what one house holds. Mountains and the Drowned Court have the longest names of their kinds.
pub fn longest_warning(family: Family, has_decrees: Bool) -> Text {
  House.all
      .map(house => {
        heirs = family.children_of(house)
        birthright = Domain.all.filter(
          domain => not domain.is_primordial()
            and heirs.any(id => family.members[id].domains.has(domain))
        )
        warning_words(
          Warning { lost: birthright + [Domain.mountains], victors: :sea, seconds: 9999 },
          has_decrees,
        )
      })
      .max_by(text => text.size)
    else panic("there are four houses")
}

pub fn house_news(world: World, house: House) -> Text {
  children = world.family.children_of(house)
  longest = children.map(id => neglect(world, id)).max()
    else return "The {house.label} has no children yet."
  count = rebels(world, house).size
  if count == 0 { return "Forms in {patience - longest}s" }
  "{count.with_noun("rebel", "rebels")}, {children.size - count} still loyal"
}

expect amount(999_999) == "999,999"
expect amount(1_059_999) == "1.05M"
expect amount(999_999_999_999) == "999.99B"
expect amount(1_000_000_000_000) == "1.00T"
expect duration(59) == "59s" and duration(60) == "1m 0s" and duration(7390) == "2h 3m"
expect age_name(1) == "The Second Age" and age_name(10) == "Age 11"
expect listed([]) == "nothing" and listed([:sea]) == "Sea"
expect listed([:sea, :sky, :rain]) == "Sea, Sky and Rain"
