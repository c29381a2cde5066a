// Generated games with decrees, compared after every second with a player who does it all by hand.
// That player follows README.md's "Decrees", and calls nothing in decrees.stet or forecast.stet.
import ./decrees { Decree, Stewardship }
import ./domains { Domain, House }
import ./economy { feast_price }
import ./factions { faction_holds }
import ./game { Game }
import ./reign { Reign }
import ./samples { penniless_game, play_until, with_decrees, with_force }

fn loses_nothing(fallen: Reign, house: House) -> Bool {
  world = fallen.world
  fallen.standing == :deposed(house)
    and world.gifts.all(
      gift => world.family.members[gift.holder].house() != house
        or faction_holds(world, house, gift.domain)
    )
}

fn left_alone(take reign: Reign) -> Reign {
  while not reign.is_over() { reign.pass_second() }
  reign
}

fn feast_by_hand(edit reign: Reign, house: House) {
  if reign.standing is :besieged(besiegers, 1..=5) and not loses_nothing(left_alone(reign), house) {
    _ = reign.feast(besiegers)
  }
}

fn marry_by_hand(edit reign: Reign, house: House, name: Str) {
  omens = reign.world.family.omens().sorted_by(omen => omen.domain.house != house)
  if omens.first() is some(omen) { _ = reign.marry(omen.couple, omen.calling, name) }
}

fn give_by_hand(edit reign: Reign, house: House) {
  members = copy reign.world.family.members
  for domain in reign.world.throne_domains() {
    for id, deity in reverse members {
      if deity.house() == house and reign.give(domain, id) { break }
    }

    if reign.standing != :secure { return }
  }
}

// `name` is for any child who's born.
fn second_by_hand(take reign: Reign, house: House, orders: [Decree], name: Str) -> Reign {
  if orders.has(:steward) and reign.standing is :besieged(_, 1) { feast_by_hand(edit reign, house) }
  reign.pass_second()
  if reign.standing == :secure {
    if orders.has(:matchmaker) { marry_by_hand(edit reign, house, name) }
    if orders.has(:almoner) { give_by_hand(edit reign, house) }
  } else if orders.has(:steward) {
    feast_by_hand(edit reign, house)
  }

  reign
}

fn play_both_ways(edit game: Game) {
  before = copy game.reign
  house = game.decrees?.house else panic("a house has been chosen")
  orders = Decree.all.filter(decree => game.has_decreed(decree))
  play_until(edit game, before.world.now + 1)
  name = game.reign.world.family.members.get(before.world.family.members.size)?.name else "Nobody"
  expect game.reign == second_by_hand(before, house, orders, name)
}

// Waits out the siege in a copy of the game, to see what the banner should say of the steward.
fn expect_true_stewardship(game: Game) {
  :besieged(besiegers, seconds_left) = game.reign.standing else return
  decrees = game.decrees else panic("a house has been chosen")
  var later = copy game, seconds = 0
  while not later.reign.is_over() and later.reign.world.feasts == game.reign.world.feasts {
    seconds += 1
    play_until(edit later, game.reign.world.now + seconds)
  }

  if not later.reign.is_over() {
    expect decrees.stewardship(game.reign) == :feasts_in(seconds)
    expect later.reign.world.feasts.last()?.house == besiegers
    return
  }

  expect seconds == seconds_left and later.reign.world == left_alone(game.reign).world
  is_harmed = game.has_decreed(:steward) and not loses_nothing(later.reign, decrees.house)
  expect decrees.stewardship(game.reign)
    == if is_harmed { Stewardship.cannot_pay_in_time } else { Stewardship.stands_by }
  expect not (is_harmed and game.reign.can_pay(feast_price(game.reign.world)))
}

type Meddling =
  | choose(House)
  | switch(Decree, Bool)
  | endow(heir: u8)
  | take_back(gift: u8)
  | spend_down(tenths: u8)

fn meddle(edit game: Game, move: Meddling) {
  match move {
    :choose(house) => game.choose_house(house)
    :switch(decree, is_on) => game.switch_decree(decree, is_on)
    :endow(heir) => for domain in Domain.all {
      _ = game.reign.give(domain, heir % game.reign.world.family.members.size)
    }
    :take_back(choice) => {
      gifts = copy game.reign.world.gifts
      if not gifts.is_empty() { _ = game.take_back(gifts[choice % gifts.size].domain) }
    }
    :spend_down(tenths) =>
      game = with_force(game, feast_price(game.reign.world) * (tenths % 12) / 10)
  }
}

// A pause ends near the end of a siege, so that many moves are made in its last seconds.
test "decrees do just what a player would by hand, and the steward does what the banner says" (
  house: House,
  are_on: [Bool; 3],
  moves: [(Meddling, u8); 10],
) {
  set_time_limit(120s)
  var game = with_decrees(penniless_game(), house, Decree.all.filter(decree => are_on[Int(decree)]))
  for (move, length) in moves {
    meddle(edit game, move)
    expect_true_stewardship(game)
    for _ in 0..length {
      play_both_ways(edit game)
      if game.reign.standing is :besieged(_, left) and left <= length % 10 { break }
    }

    expect_true_stewardship(game)
    game.begin_next_age()
  }
}
