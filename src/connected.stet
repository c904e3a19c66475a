// Why a group is one shortage, and not several. It starts as one building, and grows only by a
// building or a group that's linked to it. Nothing here runs.
import ./demand { Cars }
import ./district { District }
import ./rules { Arrangement, compete, is_connected, is_member, overlap, splits }

// The building may use a lot whose shared spaces have some of the neighbor's cars.
pub proof fn stays_with_neighbor(
  district: District,
  demand: [Cars],
  cars: Arrangement,
  group: [Bool],
  building: Int,
  neighbor: Int,
  lot: Int,
) {
  require rules.is_lawful(district, demand, cars), group.size == demand.size
  require is_connected(district, group), is_member(group, building)
  require 0 <= neighbor < group.size, 0 <= lot < district.lots.size
  require rules.may_park(district, building, lot),
    rules.overflow(district, cars.parked, neighbor, lot) > 0

  spec larger = group.with_item_at(neighbor, true)
  claim is_connected(district, larger)

  sum_without(
    range_list(0, demand.size),
    neighbor,
    b => rules.overflow(district, cars.parked, b, lot),
  )

  // The neighbor's cars show that the lot has shared spaces.
  prove rules.shared_taken(district, cars.parked, lot) > 0

  // So the two compete, and no split can come between them.
  prove compete(district, building, neighbor) and compete(district, neighbor, building)
}

pub proof fn stays_when_joined(district: District, first: [Bool], second: [Bool], joined: [Bool]) {
  require first.size == joined.size, second.size == joined.size, overlap(first, second)
  require every b, is_in in joined { is_in == (first[b] or second[b]) }
  require is_connected(district, first), is_connected(district, second)
  claim is_connected(district, joined)

  // The building that they share is on one side of a split, so the split runs through one of them.
  prove every part: List<Bool> {
    if splits(district, joined, part) {
      splits(district, first, part) or splits(district, second, part)
    }
  }
}
