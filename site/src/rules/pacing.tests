// Whole games, played by a simple strategy, to keep the prices and strengths in balance.
import ./domains { Domain, House }
import ./economy { marriage_price, seconds_to_afford }
import ./game { Game }
import ./names { invent_name }
import ./reign { Reign }

fn follow_an_omen(edit reign: Reign) {
  if not reign.can_pay(marriage_price(reign.world.family)) { return }
  omen = reign.world.family.omens().last() else return
  _ = reign.marry(omen.couple, omen.calling, invent_name(reign, omen.calling.house, 0))
}

// Each gift that could be made to a house, with one heir for each domain.
fn gifts_for(reign: Reign, house: House) -> List<(Domain, Size)> {
  family = reign.world.family
  Domain.all.filter_map(domain => {
    heir = family.ids()
      .first_where(id => family.members[id].house() == house and reign.world.can_give(domain, id))
    (domain, try heir)
  })
}

fn endow_the_best_house(edit reign: Reign) {
  house = House.all.max_by(house => gifts_for(reign, house).size) else return
  for (domain, heir) in gifts_for(reign, house) { _ = reign.give(domain, heir) }
}

// Marries as soon as it can. Once a marriage costs a minute's income, a generous ruler gives away
// all that one house can take. Returns the seconds that the reign lasted.
fn play_reign(edit reign: Reign, is_generous: Bool) -> Int {
  while not reign.is_over() and not reign.world.family.is_whole() {
    follow_an_omen(edit reign)
    is_slow = seconds_to_afford(reign.world, 0, marriage_price(reign.world.family)) > 60
    if is_generous and is_slow and reign.world.gifts.is_empty() { endow_the_best_house(edit reign) }
    reign.pass_second()
  }

  reign.world.now
}

test "a ruler who gives nothing is deposed within ten minutes, with the world half made" {
  var game = Game()
  expect 300 < play_reign(edit game.reign, false) < 600
  expect game.reign.is_over() and 12 <= game.reign.world.family.domains().size <= 20
}

test "a line of generous rulers makes the world whole in its third age" {
  var game = Game()
  for age in 1..=3 {
    expect play_reign(edit game.reign, true) > 180
    expect game.reign.world.family.is_whole() == (age == 3)
    game.begin_next_age()
  }
}
