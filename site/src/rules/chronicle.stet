// The myth so far, told from what has happened in the world.
import ./domains { Domain }
import ./family { DeityId, Family }
import ./game { Age }
import ./words { listed }
import ./world { Gift, World }

table verse(domain: Domain) -> Str {
  :earth     => "Earth lay down, so that there would be somewhere."
  :night     => "Night had always been there, and now had a name."
  :sky       => "Earth and Night drew apart to look at each other, and the gap was Sky."
  :sea       => "Earth wanted a sky of her own, and filled her hollows with blue."
  :stars     => "Night caught her hem on the sky, and light came through the holes."
  :rain      => "The sea climbed up to visit the sky, and came home a drop at a time."
  :mountains => "Earth reached for the stars, and was left that way."
  :sun       => "One star came much too close, and was asked to stay."
  :moon      => "Night swept up the fallen stars, and polished them into a dish."
  :islands   => "The sea and the earth divided their goods, and there were crumbs."
  :mist      => "The sea breathed out in its sleep."
  :forest    => "The rain kept knocking, until the earth stood up to answer."
  :rivers    => "The rain asked the mountains for the way home."
  :clouds    => "The sun borrowed from the sea, and left the debt lying about."
  :wind      => "The sky scraped itself on a mountain, and has been howling since."
  :fire      => "A mountain swallowed a piece of the sun, and couldn't keep it down."
  :dawn      => "Night met the sun in the doorway, and blushed."
  :tides     => "The sea set out to follow the moon, and twice a day thinks better of it."
  :rainbow   => "The sun and the rain spoke at once, and for a moment they agreed."
  :dreams    => "The moon looked into the mist, and saw things that weren't there yet."
  :snow      => "The clouds grew tired, and lay down on the mountains."
  :storm     => "The wind herded the clouds too hard, and they turned on it."
  :flowers   => "Wherever the rainbow had stood, it left footprints."
  :grain     => "The sun dropped its gold by the river, and it took root."
  :beasts    => "The moon looked into the forest, and something looked back."
  :birds     => "Some of the leaves that the wind took refused to come down."
  :whales    => "An island dreamed that it could swim."
  :aurora    => "A dawn was lost in the snow, and wanders there still."
  :serpents  => "Lightning struck the tide, and went on wriggling."
  :song      => "The birds saw the dawn, and had to tell someone."
  :love      => "A dream was given a flower, and woke up holding it."
  :mortals   => "One beast didn't run from the fire, but sat down and held out its hands."
  :ships     => "Mortals watched the tide go out, and wondered where."
  :cities    => "Mortals sat down to wait for the grain, and never got up."
  :death     => "Night saw how tired the mortals were, and made up a bed."
  :myth      => "Mortals sang so that the dead would stay. And in the song, there you were."
}

// `saying` is the verse for a domain that the event brought into the world.
pub data Passage { at: Size, event: Text, saying: Text? = none }

// Founders weren't born in this age, and have no passage.
pub fn birth(family: Family, id: DeityId) -> Passage? {
  child = family.members[id]
  parents = try child.parents
  calling = child.calling()
  is_first = not family.members[..id].any(elder => elder.domains.has(calling))
  couple = "{family.members[parents.first].name} and {family.members[parents.second].name}"
  Passage {
    at: child.born_at,
    event: "{couple} bore {child.name}, god of {calling.label}.",
    saying: if is_first { "{verse(calling)}" } else { none },
  }
}

pub fn taking_back(family: Family, gift: Gift) -> Text {
  "You took {gift.domain.label} back from {family.members[gift.holder].name}."
}

// Every gift and every taking back, in the order that they happened.
fn dealings(world: World) -> List<Passage> {
  var gifts = copy world.gifts
  for it in reverse world.retractions { gifts.insert(it.place, it.gift) }
  var told = gifts.map(gift => Passage {
    at: gift.at,
    event: "You gave {gift.domain.label} to {world.family.members[gift.holder].name}.",
  })

  for it in reverse world.retractions {
    told.insert(it.gifts_made, Passage { at: it.at, event: taking_back(world.family, it.gift) })
  }

  told
}

// This age's events, the latest first.
pub fn passages(world: World) -> List<Passage> {
  births = world.family.ids().filter_map(id => birth(world.family, id))
  feasts = world.feasts.map(feast => Passage {
    at: feast.at,
    event: "You feasted the {feast.house.label}.",
  })

  (births + dealings(world) + feasts).sorted_by(passage => passage.at).reversed()
}

pub fn epitaph(age: Age) -> Text {
  "{age.ruler} saw {age.domains.size} domains, and fell to {age.usurper} of the {age.victors.faction}, who kept {listed(age.kept)}."
}
