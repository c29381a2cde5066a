const earth_and_night = Couple { first: 0, second: 1 }

fn sky_and_sea() -> Family {
  var family = Family()
  family.add_child(earth_and_night, :sky, "Aurel", 0)
  family.add_child(Couple { first: 0, second: 2 }, :sea, "Thalis", 0)
  family
}

test "a child has its calling, and a domain from each parent" {
  expect sky_and_sea().members[2].domains == [:sky, :earth, :night]
}

test "a parent passes on the domain with the fewest bearers" {
  // Aurel has Sky, Earth and Night, and nobody else has Sky.
  expect sky_and_sea().members[3].domains == [:sea, :earth, :sky]

  // Thalis has Sea, Earth and Sky. Apart from the calling, Sky has two bearers and Earth three.
  expect sky_and_sea().birthright(Couple { first: 3, second: 1 }, :sea) == [:sea, :sky, :night]
}

test "a parent with nothing more to pass on adds nothing" {
  expect Family().birthright(earth_and_night, :earth) == [:earth, :night]
}

test "callings that are new to the world are offered first" {
  expect sky_and_sea().callings(Couple { first: 1, second: 3 })
    == [:mist, :stars, :sea, :sky, :night]
}

test "nobody marries themselves, or someone who isn't born" {
  expect Family().callings(Couple { first: 1, second: 1 }).is_empty()
  expect Family().callings(Couple { first: 0, second: 2 }).is_empty()
}

test "the omens are the missing domains that some couple could bring" {
  expect Family().omens() == [Omen { domain: :sky, couple: earth_and_night, calling: :sky }]
  expect sky_and_sea().omens().map(omen => omen.domain) == [:stars, :rain, :islands, :mist]
}

test "following the omens, in any order, brings every domain into the world" (choices: [u8; 34]) {
  var family = Family()
  for choice in choices {
    omens = family.omens()
    omen = omens[choice % omens.size]
    family.add_child(omen.couple, omen.calling, "Someone", 0)
  }

  expect family.domains() == Domain.all
}

// Each founder keeps the two sources of some domain and one more, in any order, unless an earlier
// founder has them. That often leaves it as the only bearer of both.
fn founded_with(heirlooms: [(Domain, Domain, u8)]) -> Family {
  var family = Family()
  for (made, third, place) in heirlooms {
    (one, other) = sources(made) else continue
    var kept: List<Domain> = [one, other]
    if not kept.has(third) { kept.insert(place % 3, third) }
    kept.retain(domain => not family.has(domain))
    if not kept.is_empty() { family.add_founder("Someone", kept) }
  }

  family
}

test "following the omens makes the world whole, whoever founded the age" (
  heirlooms: [(Domain, Domain, u8); 4],
  choices: [u8; 40],
) {
  set_time_limit(120s)
  var family = founded_with(heirlooms)
  for choice in choices {
    omens = family.omens()
    if omens.is_empty() { break }
    omen = omens[choice % omens.size]
    family.add_child(omen.couple, omen.calling, "Someone", 0)
  }

  expect family.domains() == Domain.all
}

test "a saved family that breaks the rules isn't loaded" {
  saved = json.encode(sky_and_sea())
  expect json.try_decode<Family>(saved) == sky_and_sea()
  expect json.try_decode<Family>(saved.replace(`"sea"`, `"myth"`)) is none
  expect json.try_decode<Family>(saved.replace(`"second":2`, `"second":3`)) is none
  expect json.try_decode<Family>(saved.replace(`"second":2`, `"second":99`)) is none
}
