// Where each deity stands in the family tree. The tree hangs from y = 0, and is centered on x = 0.
import ./family { DeityId, Family }

// The room that one deity needs.
const slot_width = 96
const row_height = 84

const most_in_a_row = 11

pub data Spot { x: Int, y: Int }

// `spots` has one for each deity, in order of birth.
pub data Layout { spots: List<Spot>, width: Int, height: Int }

// The ids in each generation. A child's generation is the one after its later parent's.
fn generations(family: Family) -> List<List<DeityId>> {
  var numbers = List<Int>(), grouped = List<List<DeityId>>()
  for id, deity in family.members {
    number = deity.parents.map(it => max(numbers[it.first], numbers[it.second]) + 1) else 0
    numbers.push(number)
    if number == grouped.size { grouped.push([]) }
    grouped[number].push(id)
  }

  grouped
}

pub fn lay_out(family: Family) -> Layout {
  var rows = List<List<DeityId>>()
  for generation in generations(family) {
    for row in generation.chunks(most_in_a_row) { rows.push(row) }
  }

  height = max(rows.size, 4) * row_height + 16
  width = max((rows.map(row => row.size).max() else 0) * slot_width, height * 5 / 4)
  var spots = List.filled(family.members.size, Spot { x: 0, y: 0 })
  for depth, row in rows {
    gap = min(width / row.size, 2 * slot_width)

    // Standing near the parents keeps the lines from crossing much.
    ordered = row.sorted_by(
      id => family.members[id].parents.map(it => spots[it.first].x + spots[it.second].x) else 0
    )
    for place, id in ordered {
      x = gap * (2 * place + 1 - row.size) / 2 + sway(depth, width - gap * row.size)
      spots[id] = Spot { x, y: depth * row_height + 48 }
    }
  }

  Layout { spots, width, height }
}

// Rows with room to spare lean left and right in turn, so that a line of descent isn't hidden
// behind the deities that it passes.
fn sway(depth: Int, spare: Int) -> Int {
  if depth < 2 { return 0 }
  lean = min(spare / 2, 40)
  if depth % 2 == 0 { -lean } else { lean }
}

// Names are drawn this large, and grow when the tree is shown too small to read them. Past the
// largest size they'd touch the row below.
pub const name_size = 13
const largest_name_size = 20

// How large these names can grow before one touches its neighbor or the edge of the frame. Half of
// a name is taken to be 28 hundredths of its size for each letter, which allows for wide ones.
pub fn Layout.name_room(self, names: [Text]) -> Int {
  var room = largest_name_size
  for id, spot in @spots {
    half = 28 * names[id].size + 10
    room = min(room, 100 * (@width / 2 - spot.x.abs()) / half)
    for elder, other in @spots[..id] {
      if other.y != spot.y { continue }
      room = min(room, 100 * (other.x - spot.x).abs() / (half + 28 * names[elder].size))
    }
  }

  max(room, name_size)
}
