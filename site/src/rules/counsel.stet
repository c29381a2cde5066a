// Counsel for wherever the player has got to.
import ./decrees { Decree }
import ./domains { Domain, House }
import ./factions { rebels }
import ./game { Game }

// Adds a word about the decree that would help, once there are decrees.
fn with_decree(game: Game, words: Str, decree: Decree) -> Text {
  if not game.offers_decrees() { return words }
  if game.has_decreed(decree) {
    return "{words} By your decree, the {decree.name} is helping."
  }

  "{words} Under Decrees, the {decree.name} can help."
}

pub fn counsel(game: Game) -> Text {
  world = game.reign.world
  family = world.family
  has_rebels = House.all.any(house => not rebels(world, house).is_empty())
  if family.is_whole() {
    return "There's nothing left to make. Reign for as long as they let you."
  }

  if not world.gifts.is_empty() {
    return with_decree(
      game,
      "Neglect the house that holds your gifts, and feast its rivals, so that the right faction wins.",
      :steward,
    )
  }

  if has_rebels {
    return with_decree(
      game,
      "You will fall, and keep only what the winning faction holds. Pick a house, and give it gifts.",
      :almoner,
    )
  }

  with_decree(
    game,
    "Bring all {Domain.all.size} domains into the world. Every child adds to your income, but resents being neglected.",
    :matchmaker,
  )
}
