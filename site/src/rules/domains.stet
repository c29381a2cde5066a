// The domains that a world can have: how each is made, and which others it feeds.
import json { Json }

// A deity belongs to the house of its first domain. Each house has one faction.
pub table House | label: Str         | faction: Str {
  sky           | "House of the Sky" | "Bright Host"
  sea           | "House of the Sea" | "Drowned Court"
  earth         | "House of Earth"   | "Titan Brood"
  night         | "House of Night"   | "Veiled Choir"
}

pub House is Json

// How many rounds of combining lie between the void and a domain.
pub type Depth = Int where 0 <= it <= 8

pub table Domain | label: Str  | house: House | depth: Depth {
  earth          | "Earth"     | :earth       | 0
  night          | "Night"     | :night       | 0
  sky            | "Sky"       | :sky         | 1
  sea            | "Sea"       | :sea         | 2
  stars          | "Stars"     | :night       | 2
  rain           | "Rain"      | :sea         | 3
  mountains      | "Mountains" | :earth       | 3
  sun            | "Sun"       | :sky         | 3
  moon           | "Moon"      | :night       | 3
  islands        | "Islands"   | :sea         | 3
  mist           | "Mist"      | :night       | 3
  forest         | "Forest"    | :earth       | 4
  rivers         | "Rivers"    | :sea         | 4
  clouds         | "Clouds"    | :sky         | 4
  wind           | "Wind"      | :sky         | 4
  fire           | "Fire"      | :earth       | 4
  dawn           | "Dawn"      | :sky         | 4
  tides          | "Tides"     | :sea         | 4
  rainbow        | "Rainbow"   | :sky         | 4
  dreams         | "Dreams"    | :night       | 4
  snow           | "Snow"      | :sea         | 5
  storm          | "Storm"     | :sky         | 5
  flowers        | "Flowers"   | :earth       | 5
  grain          | "Grain"     | :earth       | 5
  beasts         | "Beasts"    | :earth       | 5
  birds          | "Birds"     | :sky         | 5
  whales         | "Whales"    | :sea         | 5
  aurora         | "Aurora"    | :night       | 6
  serpents       | "Serpents"  | :sea         | 6
  song           | "Song"      | :sky         | 6
  love           | "Love"      | :night       | 6
  mortals        | "Mortals"   | :earth       | 6
  ships          | "Ships"     | :sea         | 7
  cities         | "Cities"    | :earth       | 7
  death          | "Death"     | :night       | 7
  myth           | "Myth"      | :night       | 8
}

pub Domain is Json

// Earth and Night come out of the void in every age. Nobody can hold them, give them or lose them.
pub fn Domain.is_primordial(self) -> Bool { self is :earth | :night }

// The two domains that combine to make this one.
pub table sources(domain: Domain) -> (Domain, Domain)? {
  :earth or :night => none
  :sky             => (:earth, :night)
  :sea             => (:earth, :sky)
  :stars           => (:night, :sky)
  :rain            => (:sea, :sky)
  :mountains       => (:earth, :stars)
  :sun             => (:sky, :stars)
  :moon            => (:night, :stars)
  :islands         => (:earth, :sea)
  :mist            => (:night, :sea)
  :forest          => (:earth, :rain)
  :rivers          => (:rain, :mountains)
  :clouds          => (:sea, :sun)
  :wind            => (:sky, :mountains)
  :fire            => (:mountains, :sun)
  :dawn            => (:night, :sun)
  :tides           => (:sea, :moon)
  :rainbow         => (:rain, :sun)
  :dreams          => (:moon, :mist)
  :snow            => (:clouds, :mountains)
  :storm           => (:wind, :clouds)
  :flowers         => (:earth, :rainbow)
  :grain           => (:rivers, :sun)
  :beasts          => (:forest, :moon)
  :birds           => (:forest, :wind)
  :whales          => (:islands, :dreams)
  :aurora          => (:snow, :dawn)
  :serpents        => (:storm, :tides)
  :song            => (:birds, :dawn)
  :love            => (:flowers, :dreams)
  :mortals         => (:beasts, :fire)
  :ships           => (:mortals, :tides)
  :cities          => (:mortals, :grain)
  :death           => (:mortals, :night)
  :myth            => (:song, :death)
}

// The two domains that yield more while this one is in the world.
pub table feeds(domain: Domain) -> [Domain; 2] {
  :earth     => [:mountains, :forest]
  :night     => [:stars, :dreams]
  :sky       => [:wind, :birds]
  :sea       => [:clouds, :islands]
  :stars     => [:sky, :ships]
  :rain      => [:rivers, :earth]
  :mountains => [:snow, :rivers]
  :sun       => [:moon, :grain]
  :moon      => [:tides, :night]
  :islands   => [:sea, :serpents]
  :mist      => [:rainbow, :rain]
  :forest    => [:beasts, :fire]
  :rivers    => [:sea, :forest]
  :clouds    => [:rain, :storm]
  :wind      => [:fire, :ships]
  :fire      => [:islands, :cities]
  :dawn      => [:sun, :mist]
  :tides     => [:whales, :mist]
  :rainbow   => [:sky, :love]
  :dreams    => [:aurora, :myth]
  :snow      => [:rivers, :mountains]
  :storm     => [:wind, :serpents]
  :flowers   => [:love, :beasts]
  :grain     => [:mortals, :birds]
  :beasts    => [:mortals, :forest]
  :birds     => [:dawn, :flowers]
  :whales    => [:song, :tides]
  :aurora    => [:dreams, :snow]
  :serpents  => [:death, :storm]
  :song      => [:love, :whales]
  :love      => [:song, :mortals]
  :mortals   => [:grain, :death]
  :ships     => [:cities, :serpents]
  :cities    => [:myth, :song]
  :death     => [:flowers, :myth]
  :myth      => [:mortals, :cities]
}

// Each domain is made from two different ones that are nearer the void, so all can be reached.
claim every domain: Domain {
  match sources(domain) {
    some((one, other)) => one != other and domain.depth == max(one.depth, other.depth) + 1
    none => domain.is_primordial()
  }
}

// Whether one parent brings one of this domain's sources, and the other parent brings the other.
pub fn Domain.combines(self, first: [Domain], second: [Domain]) -> Bool {
  (one, other) = sources(self) else return false
  (first.has(one) and second.has(other)) or (first.has(other) and second.has(one))
}

// A child may have a domain that it inherits from either parent, or that combines one from each.
pub fn Domain.derives_from(self, first: [Domain], second: [Domain]) -> Bool {
  spec is_combined = any one in first {
    any other in second {
      sources(self) == some((one, other)) or sources(self) == some((other, one))
    }
  }

  claim result == ((first + second).has(self) or is_combined)

  first.has(self) or second.has(self) or @combines(first, second)
}
