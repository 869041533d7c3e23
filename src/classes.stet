// The user's vehicle classes. A class says how its axles are spaced, and what it may weigh.
part proofs/classes

import ./groups { is_group, max_spacing_in_group }
import ./units { Kilograms, max_axles, Name, Spacing }

// Both ends are included.
pub data SpacingRange { low: Spacing, high: Spacing } where low <= high

pub data Limits {
  gross: Kilograms,
  axle: Kilograms,     // For each axle, whether or not it's in a group.
  tandem: Kilograms?,  // For a group of two axles.
  tridem: Kilograms?,  // For a group of three or more.
}

pub type GroupLimit = tandem | tridem

// Whether there's a limit for one kind of group, but none for a group of that many axles.
pub spec fn Limits.forgets(self, axle_count: Int) -> Bool {
  (axle_count == 2 and @tandem is none and @tridem is not none)
    or (axle_count >= 3 and @tridem is none and @tandem is not none)
}

// There's a range for each gap between two axles, from the front.
pub data Class { name: Name, spacings: List<SpacingRange>, limits: Limits }
  where 1 <= spacings.size < max_axles

// What it means to be in a class, for claims. It's kept apart from `fits`, which it checks.
pub spec fn Class.describes(self, spacings: [Int]) -> Bool {
  spacings.size == @spacings.size
    and not any i, range in @spacings { spacings[i] < range.low or spacings[i] > range.high }
}

pub fn Class.fits(self, spacings: [Int]) -> Bool {
  claim result == @describes(spacings)

  spacings.size == @spacings.size
    and every i in 0..spacings.size { @spacings[i].low <= spacings[i] <= @spacings[i].high }
}

// Whether some vehicle in the class has a group whose limit was forgotten.
pub spec fn Class.forgets_a_group(self) -> Bool {
  any spacings: List<Int>, start: Int, end: Int {
    @describes(spacings) and is_group(spacings, start, end) and @limits.forgets(end - start)
  }
}

// If the class gives just one group limit, and a vehicle in it could need the other, names that
// one.
pub fn Class.forgotten_limit(self) -> GroupLimit? {
  claim (result is not none) == @forgets_a_group()

  match (@limits.tandem, @limits.tridem) {
    (none, some(_)) if @could_have_tandem() => :tandem
    (some(_), none) if @could_have_tridem() => :tridem
    else => none
  }
}

// That takes a gap that can be close, while those beside it can be wide.
fn Class.could_have_tandem(self) -> Bool {
  claim result == any spacings: List<Int>, start: Int, end: Int {
    @describes(spacings) and is_group(spacings, start, end) and end - start == 2
  }

  for i, range in @spacings {
    if range.low <= max_spacing_in_group
        and (i == 0 or @spacings[i - 1].high > max_spacing_in_group)
        and (i == @spacings.size - 1 or @spacings[i + 1].high > max_spacing_in_group) {
      proof closing_up_makes_a_group(self, i, i + 2)
      return true
    }
  }

  false
}

// That takes two gaps in a row that can be close. The group may have more than three axles.
fn Class.could_have_tridem(self) -> Bool {
  claim result == any spacings: List<Int>, start: Int, end: Int {
    @describes(spacings) and is_group(spacings, start, end) and end - start >= 3
  }

  for i in 0..@spacings.size - 1 {
    if @spacings[i].low <= max_spacing_in_group and @spacings[i + 1].low <= max_spacing_in_group {
      proof closing_up_makes_a_group(self, i, i + 3)
      return true
    }
  }

  false
}

// Whether some vehicle would fit both classes.
pub fn Class.overlaps(self, other: Class) -> Bool {
  @spacings.size == other.spacings.size and every i in 0..@spacings.size {
    @spacings[i].low <= other.spacings[i].high and other.spacings[i].low <= @spacings[i].high
  }
}

// The table refuses classes that overlap, so their order can't decide a vehicle's limits.
pub proof fn only_overlapping_classes_share_a_vehicle(a: Class, b: Class, spacings: [Int]) {
  claim if a.describes(spacings) and b.describes(spacings) { a.overlaps(b) }
}

// So no class is refused without cause.
pub proof fn overlapping_classes_share_a_vehicle(a: Class, b: Class) {
  require a.overlaps(b)

  spec spacings = range_list(0, a.spacings.size).map(i => max(a.spacings[i].low, b.spacings[i].low))
  claim a.describes(spacings) and b.describes(spacings)
}
