import ./family { Couple }

fn expect_tidy(family: Family) {
  Layout { spots, width, height } = lay_out(family)
  for id, spot in spots {
    expect spot.x.abs() + 47 <= width / 2 and 40 <= spot.y <= height - 40
    expect spots[..id].all(
      other => (other.x - spot.x).abs() >= 94 or (other.y - spot.y).abs() >= 84
    )
    if family.members[id].parents is some(parents) {
      expect spots[parents.first].y < spot.y and spots[parents.second].y < spot.y
    }
  }
}

test "everyone is in the frame, clear of the others and below their parents" (
  couples: [(u8, u8); 30],
) {
  var family = Family()
  for (first, second) in couples {
    couple = Couple { first: first % family.members.size, second: second % family.members.size }
    family.add_child(couple, family.callings(couple).first() else continue, "Someone", 0)
  }

  expect_tidy(family)
}

test "a very large generation takes several rows" {
  var family = Family()
  for _ in 0..30 {
    family.add_child(Couple { first: 0, second: 1 }, :sky, "Someone", 0)
  }

  expect_tidy(family)
  expect lay_out(family).width == 11 * 96
}

test "long names side by side leave less room to grow, but never less than the usual size" {
  var family = Family()
  for _ in 0..11 {
    family.add_child(Couple { first: 0, second: 1 }, :sky, "Someone", 0)
  }

  for (letters, room) in [(5, 20), (10, 16), (15, 13)] {
    expect lay_out(family).name_room(List.filled(13, "a".repeat(letters))) == room
  }
}
