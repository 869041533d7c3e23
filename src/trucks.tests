import ./samples { rigid }

fn timeline(truck: Truck) -> List<(Int, Event)> {
  truck.cross().map(signal => (signal.at.ms(), signal.event))
}

test "each axle hits the first strip and then the second" {
  expect timeline(rigid()) == [
    (0, :loop_occupied),
    (2_000, :hit(:first, 6_000)),
    (2_500, :hit(:second, 6_000)),
    (6_000, :hit(:first, 10_000)),
    (6_500, :hit(:second, 10_000)),
    (8_500, :loop_cleared),
  ]
}

test "a stop delays the later hits, and more speed brings them sooner" {
  expect timeline(rigid([:move_to(1_000), :stop(3s), :set_speed(7.2)])) == [
    (0, :loop_occupied),
    (2_000, :hit(:first, 6_000)),
    (2_500, :hit(:second, 6_000)),
    (3_000, :standstill),
    (7_500, :hit(:first, 10_000)),
    (7_750, :hit(:second, 10_000)),
    (8_750, :loop_cleared),
  ]
}

test "an axle that backs over a strip hits it three times" {
  expect timeline(rigid([:move_to(600), :move_to(400)])) == [
    (0, :loop_occupied),
    (2_000, :hit(:first, 6_000)),
    (2_500, :hit(:second, 6_000)),
    (2_600, :standstill),
    (2_700, :hit(:second, 6_000)),
    (2_800, :standstill),
    (2_900, :hit(:second, 6_000)),
    (6_400, :hit(:first, 10_000)),
    (6_900, :hit(:second, 10_000)),
    (8_900, :loop_cleared),
  ]
}

test "a script may go as far as the last axle's second hit" {
  expect rigid([:move_to(4_500)]).stays_on_strips()
  expect not rigid([:move_to(4_501)]).stays_on_strips()
}

test "whatever the script, time never goes back" (truck: Truck) {
  expect truck.cross().map(signal => signal.at).is_sorted()
}
