test "sea and sky yield rain, whichever parent brings which" {
  expect Domain.rain.combines([:sea], [:sky])
  expect Domain.rain.combines([:earth, :sky], [:night, :sea])
}

test "one parent can't bring both halves of a new domain" {
  expect not Domain.rain.derives_from([:sea, :sky], [:night])
}

test "a domain may be inherited from either parent" {
  expect Domain.rain.derives_from([:rain], [:night])
  expect Domain.night.derives_from([:rain], [:night])
}

test "a pair of sources makes just one domain" {
  for domain in Domain.all {
    (one, other) = sources(domain) else continue
    expect Domain.all.filter(made => made.combines([one], [other])) == [domain]
  }
}

test "every domain feeds two others, and is fed by at least one" {
  for domain in Domain.all {
    [one, other] = feeds(domain)
    expect one != other and one != domain and other != domain
    expect Domain.all.any(feeder => feeds(feeder).has(domain))
  }
}
