// A sentence of advice for wherever the player has got to.
import ./domains { Domain, House }
import ./factions { rebels }
import ./world { World }

pub fn counsel(world: World) -> Text {
  family = world.family
  has_rebels = House.all.any(house => not rebels(world, house).is_empty())
  if family.is_whole() {
    return "There's nothing left to make. Reign for as long as they let you."
  }

  if not world.gifts.is_empty() {
    return "Neglect the house that holds your gifts, and feast its rivals, so that the right faction wins."
  }

  if has_rebels {
    return "You will fall, and keep only what the winning faction holds. Pick a house, and give it gifts."
  }

  "Bring all {Domain.all.size} domains into the world. Every child adds to your income, but resents being neglected."
}
