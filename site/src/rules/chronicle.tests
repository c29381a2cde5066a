import json
import ./samples { aurel, nerea, rainy_world, thalis }

const offers = [
  (Domain.sky, aurel),
  (:sky, thalis),
  (:sky, nerea),
  (:sea, thalis),
  (:sea, nerea),
  (:rain, nerea),
]

// A deed gives the domain if it can, and otherwise takes it back. Few are followed by a pause.
test "the story has each gift and each taking back in order, even within a second" (
  deeds: [(u8, u8); 12],
) {
  var world = rainy_world(), diary = List<Text>()
  for (choice, pause) in deeds {
    (domain, id) = offers[choice % offers.size]
    if world.can_give(domain, id) {
      diary.push("You gave {domain.label} to {world.family.members[id].name}.")
      world.give(domain, id)
    } else if world.can_take_back(domain) and world.holder(domain) is some(holder) {
      diary.push("You took {domain.label} back from {world.family.members[holder].name}.")
      world.take_back(domain)
    }

    if pause % 4 == 3 { world.pass_second() }
    expect passages(world).reversed()[3..].map(passage => copy passage.event) == diary
    expect json.try_decode<World>(json.encode(world)) == world
  }
}
