// Sorts a vehicle's axles into groups, such as tandems and tridems.
import ./units { Kilograms }

// Axles that are at most this many millimeters apart are in the same group.
pub const max_spacing_in_group = 1_800

// A group may be a single axle.
pub data Group { axle_count: Int, load: Int }

// NOTES.md's definition of a group, for claims: the axles from `start` up to `end`, if each is
// close to the next and no other axle is close to them. It repeats the limit so as not to share a
// slip.
pub spec fn is_group(spacings: [Int], start: Int, end: Int) -> Bool {
  starts_group(spacings, start, end) and (end == spacings.size + 1 or spacings[end - 1] > 1_800)
}

spec fn starts_group(spacings: [Int], start: Int, end: Int) -> Bool {
  0 <= start < end <= spacings.size + 1
    and (start == 0 or spacings[start - 1] > 1_800)
    and every i in start..end - 1 { spacings[i] <= 1_800 }
}

pub spec fn Group.is_at(self, axles: [Kilograms], spacings: [Int], start: Int) -> Bool {
  is_group(spacings, start, start + @axle_count)
    and start + @axle_count <= axles.size
    and @load == axles[start..start + @axle_count].sum()
}

// The groups are in order from the front.
pub fn group_axles(axles: [Kilograms], spacings: [Int]) -> List<Group> {
  require spacings.size == axles.size - 1

  // No axle is left out or counted twice.
  claim result.sum(group => group.axle_count) == axles.size
  claim result.sum(group => group.load) == axles.sum()
  claim result.size == 1 + spacings.count(spacing => spacing > max_spacing_in_group)

  // Each group begins where those before it end, and weighs what its own axles do.
  claim every n, group in result {
    group.is_at(axles, spacings, result[..n].sum(earlier => earlier.axle_count))
  }

  // Every group that the vehicle has is there.
  claim every start in 0..axles.size {
    every end in 0..=axles.size {
      if is_group(spacings, start, end) {
        any group in result {
          group.axle_count == end - start and group.load == axles[start..end].sum()
        }
      }
    }
  }

  var groups = List<Group>(), group = Group { axle_count: 1, load: axles[0] }
  for index, spacing in spacings {
    spec begun = index + 1 - group.axle_count

    invariant begun == groups.sum(done => done.axle_count)
    invariant starts_group(spacings, begun, index + 1)
    invariant group.load == axles[begun..index + 1].sum()
    invariant every n, done in groups {
      done.is_at(axles, spacings, groups[..n].sum(earlier => earlier.axle_count))
    }

    invariant every start in 0..begun {
      every end in 0..=axles.size {
        if is_group(spacings, start, end) {
          any done in groups {
            done.axle_count == end - start and done.load == axles[start..end].sum()
          }
        }
      }
    }

    load = axles[index + 1]
    if spacing <= max_spacing_in_group {
      group = Group { axle_count: group.axle_count + 1, load: group.load + load }
    } else {
      groups.push(group)
      group = Group { axle_count: 1, load }
    }
  }

  groups.push(group)
  groups
}
