import ./samples { Parts, rigid }
import ./sensors { Event }
import ./trucks { Step, Truck }
import ./units { Speed }

fn weigh(truck: Truck) -> Reading { measure(truck.cross()) }

type Slow = Speed where it <= 15

test "a slow, steady truck is measured exactly" (parts: Parts, speed: Slow) {
  truck = Truck { ..parts.truck(), speed, script: [] }
  :valid(measured) = weigh(truck) else panic("it got no weight")
  expect measured.speed == speed
  expect measured.axles == truck.axles
  expect measured.spacings == truck.spacings.map(spacing => Int(spacing))
  expect measured.gross == truck.axles.sum(load => Int(load))
}

test "the longest spacing is exact at every speed" {
  truck = Truck { ..rigid(speed: Kmh.units(each(1..=150))), spacings: [20_000] }
  expect weigh(truck) is :valid(measured) and measured.spacings == [20_000]
}

test "whatever the script, each axle is counted once" (parts: Parts) {
  truck = parts.truck()
  match weigh(truck) {
    :valid(measured) => expect measured.axles == truck.axles
    :invalid(_, axle_count) => expect axle_count == truck.axles.size
  }
}

test "the shortest stop spoils a weighing, wherever it is" {
  position = each(0, 1, 499, 500, 2_000, 4_000, 4_499, 4_500)
  expect weigh(rigid([:move_to(position), :stop(1ms)])) == :invalid(:stopped, 2)
}

test "so does the shortest reversal" {
  expect weigh(rigid([:move_to(500), :move_to(499)])) == :invalid(:reversed, 2)
  expect weigh(rigid([:move_to(4_500), :move_to(0)])) == :invalid(:reversed, 2)
  expect weigh(rigid([:move_to(2_000), :move_to(1_999)])) == :invalid(:stopped, 2)
}

test "a truck may cross at 15 km/h, and no faster" {
  expect weigh(rigid(speed: 15)) is :valid(_)
  expect weigh(rigid(speed: 15.1)) == :invalid(:fast, 2)
  expect weigh(rigid([:move_to(1_000), :set_speed(15.1)], speed: 15)) == :invalid(:fast, 2)
}

test "the speed may change by a tenth, and no more" {
  expect weigh(rigid([:move_to(2_250), :set_speed(11)], speed: 10)) is :valid(measured)
    and measured.spacings == [4_000]
  expect weigh(rigid([:move_to(2_250), :set_speed(11.1)], speed: 10)) == :invalid(:unsteady, 2)
  expect weigh(rigid([:move_to(2_250), :set_speed(10)], speed: 11.1)) == :invalid(:unsteady, 2)
}

// In these, the rear axle changes speed between the strips, so its own isn't a round figure.
test "a rear axle that's 9.4% faster than the front one is steady enough" {
  script: List<Step> = [:move_to(4_000), :set_speed(5.3), :move_to(4_200), :set_speed(5.4)]
  expect weigh(rigid(script, speed: 4.9)) is :valid(_)
}

test "one that's 43% faster isn't, however slow they both are" {
  script: List<Step> = [:move_to(4_000), :set_speed(0.2), :move_to(4_300), :set_speed(0.1)]
  expect weigh(rigid(script, speed: 0.1)) == :invalid(:unsteady, 2)
}

test "one that crosses at 15.04 km/h is too fast" {
  script: List<Step> = [:move_to(4_000), :set_speed(15.1), :move_to(4_200), :set_speed(15)]
  expect weigh(rigid(script, speed: 15)) == :invalid(:fast, 2)
}

test "an axle weighs the mean of its two hits" {
  signals = [
    Signal { at: 1s, event: :hit(:first, 7_000) },
    Signal { at: 2s, event: :hit(:second, 7_101) },
  ]
  expect measure(signals) is :valid(measured) and measured.axles == [7_051]
}

test "one stream of signals is split back into its vehicles" (fleet: List<Parts>) {
  crossings = fleet.map(parts => parts.truck().cross())
  var scale = Scale(), vehicles = List<List<Signal>>()
  for crossing in crossings {
    for signal in crossing {
      if scale.hear(signal) is some(vehicle) { vehicles.push(vehicle) }
      expect scale.is_loop_occupied() == (signal.event is not :loop_cleared)
    }
  }

  expect vehicles == crossings
}
