import ./factions { faction_domains }
import ./family { Couple }
import ./samples { nerea, rainy_game }

// Its income is 31 a second, and it last saw the clock at 1,000 seconds from 1970.
fn clocked_game() -> Game { Game { ..rainy_game(0), clock: 1000 } }

test "a new game starts from whenever it's opened" {
  var game = Game()
  expect game.catch_up(1_800_000_000) == 0 and game.reign.force == 10
}

test "a second is played once, however many windows look at the clock" {
  var game = clocked_game()
  for _ in 0..3 { expect game.catch_up(1002) == 0 }
  expect game.reign.force == 10 + 62 and game.reign.world.now == 2
}

test "sleeping gods pay a quarter, for eight hours at most" {
  var game = clocked_game()
  expect game.catch_up(1400) == 3100
  expect game.catch_up(9_000_000_000) == 31 * 7200
  expect game.reign.world.now == 0
}

test "a clock that's set back costs nothing, and the game goes on from there" {
  var game = clocked_game()
  gathered = if each(false, true) { game.wake(50_000) } else { game.catch_up(50) }
  expect gathered == 0 and game.catch_up(51) == 0
  expect game.reign.force == 10 + 31
}

test "the second that an absence cut short begins again, and only whole seconds are paid for" {
  var game = clocked_game()
  expect game.wake(1_002_900) == 15
  expect game.second_at(1_003_899) == 1002 and game.second_at(1_003_900) == 1003
  expect game.wake(1_005_100) == 15 and game.clock == 1005 and game.reign.world.now == 0
}

test "an age is recorded once, and its lost domains are still known" {
  var game = clocked_game()
  game.begin_next_age()
  expect game == clocked_game()
  expect game.reign.give(:rain, nerea)
  while not game.reign.is_over() { game.reign.pass_second() }
  game.begin_next_age()
  game.begin_next_age()
  expect game.past == [
    Age {
      ruler: "Chaos",
      victors: :sea,
      usurper: "Nerea",
      domains: [:earth, :night, :sky, :sea, :rain],
      kept: [:rain],
    },
  ]
  expect game.knows(:sky) and not game.knows(:sun)
}

type Move =
  | marry(first: u8, second: u8, calling: u8)
  | give(heir: u8)
  | feast(House)
  | wait(u8)
  | fall

fn make_move(edit game: Game, move: Move) {
  family = copy game.reign.world.family
  match move {
    :marry(first, second, calling) => {
      couple = Couple { first: first % family.members.size, second: second % family.members.size }
      callings = family.callings(couple)
      if callings.is_empty() { return }
      game.reign.gather(100_000)
      _ = game.reign.marry(
        couple,
        callings[calling % callings.size],
        "Child {family.members.size}.{game.past.size}",
      )
    }
    :give(heir) => {
      id = heir % family.members.size
      for domain in family.members[id].domains { _ = game.reign.give(domain, id) }
    }
    :feast(house) => _ = game.reign.feast(house)
    :wait(seconds) => for _ in 0..seconds { game.reign.pass_second() }
    :fall => while family.child_count() > 0 and not game.reign.is_over() {
      game.reign.pass_second()
    }
  }
}

test "any game reads back as it was saved, and keeps what the court said it would" (
  moves: [Move; 12],
) {
  set_time_limit(120s)
  var game = clocked_game()
  for move in moves {
    make_move(edit game, move)
    expect json.try_decode<Game>(json.encode(game)) == game
    :deposed(victors) = game.reign.standing else continue
    promised = faction_domains(game.reign.world, victors)
    game.begin_next_age()
    expect game.reign.world.family.domains() == [Domain.earth, :night] + promised
  }
}
