// Sorts a vehicle's axles into groups, such as tandems and tridems.
import ./units { Kilograms }

// Axles that are at most this many millimeters apart are in the same group.
const max_spacing_in_group = 1_800

// A group may be a single axle.
pub data Group { axle_count: Int, load: Int }

// The groups are in order from the front.
pub fn group_axles(axles: [Kilograms], spacings: [Int]) -> List<Group> {
  require spacings.size == axles.size - 1

  // No axle is left out or counted twice.
  claim result.sum(group => group.axle_count) == axles.size
  claim result.sum(group => group.load) == axles.sum()
  claim result.size == 1 + spacings.count(spacing => spacing > max_spacing_in_group)

  var groups = List<Group>(), group = Group { axle_count: 1, load: axles[0] }
  for index, spacing in spacings {
    load = axles[index + 1]
    if spacing <= max_spacing_in_group {
      group = Group { axle_count: group.axle_count + 1, load: group.load + load }
    } else {
      groups.push(group)
      group = Group { axle_count: 1, load }
    }
  }

  groups.push(group)
  groups
}
