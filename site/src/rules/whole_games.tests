// Generated games of three ages, compared with the plain model after every move and every second.
import json
import ./domains { House }
import ./factions { faction_domains, faction_strength, throne_strength }
import ./family { Couple }
import ./forecast { Outlook }
import ./game { Game }
import ./model { Twins }
import ./reign { Standing }

type TwinMove =
  | marry(first: u8, second: u8, calling: u8)
  | endow(heir: u8)
  | take_back(gift: u8)
  | feast(House)

// An age opens with some omens. Each move is followed by a pause, which a siege cuts short, so that
// many moves are made with a faction at the gates.
data Script { omens: [u8; 8], moves: [(TwinMove, u8); 8] }

fn expect_agreement(twins: Twins) {
  reign = twins.game.reign
  plain = twins.model
  expect reign.ruler == plain.ruler
  expect throne_strength(reign.world) == plain.throne()
  for house in House.all {
    expect faction_strength(reign.world, house) == plain.strength(house)
  }

  expect reign.standing == match plain.besiegers {
    none => Standing.secure
    some(house) if plain.has_fallen() => Standing.deposed(house)
    some(house) => Standing.besieged(house, plain.seconds_left)
  }
}

fn move_both(edit twins: Twins, move: TwinMove) {
  size = twins.game.reign.world.family.members.size
  match move {
    :marry(first, second, choice) => {
      couple = Couple { first: first % size, second: second % size }
      callings = twins.game.reign.world.family.callings(couple)
      if not callings.is_empty() { twins.marry(couple, callings[choice % callings.size]) }
    }
    :endow(heir) => twins.endow(heir % size)
    :take_back(choice) => {
      gifts = copy twins.game.reign.world.gifts
      twins.take_back(if gifts.is_empty() { :sky } else { gifts[choice % gifts.size].domain })
    }
    :feast(house) => twins.feast(house)
  }

  expect_agreement(twins)
}

fn pause(edit twins: Twins, seconds: Int) {
  for second in 0..seconds {
    twins.pass_second()
    expect_agreement(twins)
    if twins.model.besiegers is not none and second >= 10 { return }
  }
}

test "strengths, sieges and successions agree with a plain model" (scripts: [Script; 3]) {
  set_time_limit(120s)
  var twins = Twins()
  for script in scripts {
    for choice in script.omens { twins.follow_omen(choice) }
    for (move, seconds) in script.moves {
      move_both(edit twins, move)
      pause(edit twins, seconds)
    }

    while twins.model.besiegers is none { pause(edit twins, 1) }
    for house in House.all {
      expect faction_domains(twins.game.reign.world, house) == twins.model.spoils(house)
    }

    expect json.try_decode<Game>(json.encode(twins.game)) == twins.game
    twins.yield_the_throne()
    expect_agreement(twins)
  }

  expect twins.game.past.size == 3
}

fn expect_true_forecasts(twins: Twins) {
  reign = twins.game.reign
  if reign.is_over() { return }
  outlook = Outlook(reign)
  if twins.model.besiegers is some(house) {
    (by_waiting, by_yielding) = (twins.model.kept_by_waiting(), twins.model.spoils(house))
    expect outlook.kept_by_waiting() == by_waiting
    expect outlook.lost_by_yielding() == by_waiting.filter(domain => not by_yielding.has(domain))
  }

  for id, deity in reign.world.family.members {
    for domain in deity.domains.filter(domain => reign.world.can_give(domain, id)) {
      foreseen = outlook.warning(domain, id).map(it => (copy it.lost, it.victors, it.seconds))
      expect foreseen == twins.model.warning(domain, deity.name)
    }
  }
}

test "each gift's warning and each caution is what the model gets by playing out both falls" (
  scripts: [Script; 2],
) {
  set_time_limit(120s)
  var twins = Twins()
  for script in scripts {
    for choice in script.omens { twins.follow_omen(choice) }
    for (move, seconds) in script.moves {
      move_both(edit twins, move)
      pause(edit twins, seconds)
      expect_true_forecasts(twins)
    }

    while twins.model.besiegers is none { pause(edit twins, 1) }
    expect_true_forecasts(twins)
    twins.yield_the_throne()
  }
}
