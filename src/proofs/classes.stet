// The lemmas that find a vehicle with each group that a class is said to allow.
part of classes

// In this vehicle, the axles from `start` up to `end` are as close as the class lets them be, and
// the rest are as far apart.
proof fn closing_up_makes_a_group(class: Class, start: Int, end: Int) {
  require 0 <= start < end <= class.spacings.size + 1
  require every i in start..end - 1 { class.spacings[i].low <= 1_800 }

  spec spacings = range_list(0, class.spacings.size).map(i => {
    if start <= i < end - 1 { Int(class.spacings[i].low) } else { Int(class.spacings[i].high) }
  })

  claim class.describes(spacings)
  claim any first in 0..=start {
    any last in end..=spacings.size + 1 { is_group(spacings, first, last) }
  }

  close_axles_share_a_group(spacings, start, end)
}

proof fn close_axles_share_a_group(spacings: [Int], start: Int, end: Int) {
  require 0 <= start < end <= spacings.size + 1
  require every i in start..end - 1 { spacings[i] <= 1_800 }
  decreases start + spacings.size + 1 - end

  claim any first in 0..=start {
    any last in end..=spacings.size + 1 { is_group(spacings, first, last) }
  }

  if start > 0 and spacings[start - 1] <= 1_800 {
    close_axles_share_a_group(spacings, start - 1, end)
  } else if end <= spacings.size and spacings[end - 1] <= 1_800 {
    close_axles_share_a_group(spacings, start, end + 1)
  }
}
