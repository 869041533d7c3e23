import ./samples { Parts, rigid }
import ./sensors { Event }
import ./trucks { Step, Truck }
import ./units { Speed }

fn weigh(truck: Truck) -> Reading { measure(truck.cross()) }

type Slow = Speed where it <= 15

test "a slow, steady truck is measured exactly" (parts: Parts, speed: Slow) {
  truck = Truck { ..parts.truck(), speed, script: [] }
  :valid(measured) = weigh(truck) else panic("it got no weight")
  expect measured.speed == speed
  expect measured.axles == truck.axles
  expect measured.spacings == truck.spacings.map(spacing => Int(spacing))
  expect measured.gross == truck.axles.sum(load => Int(load))
}

test "the longest spacing is exact at every speed" {
  truck = Truck { ..rigid(speed: Kmh.units(each(1..=150))), spacings: [20_000] }
  expect weigh(truck) is :valid(measured) and measured.spacings == [20_000]
}

test "whatever the script, each axle is counted once" (parts: Parts) {
  truck = parts.truck()
  match weigh(truck) {
    :valid(measured) => expect measured.axles == truck.axles
    :invalid(_, axle_count) => expect axle_count == truck.axles.size
  }
}

test "the shortest stop spoils a weighing, wherever it is" {
  position = each(0, 1, 499, 500, 2_000, 4_000, 4_499, 4_500)
  expect weigh(rigid([:move_to(position), :stop(1ms)])) == :invalid(:stopped, 2)
}

test "so does the shortest reversal" {
  expect weigh(rigid([:move_to(500), :move_to(499)])) == :invalid(:reversed, 2)
  expect weigh(rigid([:move_to(4_500), :move_to(0)])) == :invalid(:reversed, 2)
  expect weigh(rigid([:move_to(2_000), :move_to(1_999)])) == :invalid(:stopped, 2)
}

test "a truck may cross at 15 km/h, and no faster" {
  expect weigh(rigid(speed: 15)) is :valid(_)
  expect weigh(rigid(speed: 15.1)) == :invalid(:fast, 2)
  expect weigh(rigid([:move_to(1_000), :set_speed(15.1)], speed: 15)) == :invalid(:fast, 2)
}

test "the speed may change by a tenth, and no more" {
  expect weigh(rigid([:move_to(2_250), :set_speed(11)], speed: 10)) is :valid(measured)
    and measured.spacings == [4_000]
  expect weigh(rigid([:move_to(2_250), :set_speed(11.1)], speed: 10)) == :invalid(:unsteady, 2)
  expect weigh(rigid([:move_to(2_250), :set_speed(10)], speed: 11.1)) == :invalid(:unsteady, 2)
}

test "the time that the longest script loses doesn't tip a truck over that tenth" {
  steps = List.filled_by(30, i => Step.move_to(4_007 + 7 * i))
  expect weigh(rigid([:move_to(2_250), :set_speed(11)] + steps, speed: 10)) is :valid(_)
}

// In these, the rear axle changes speed between the strips, so its own isn't a round figure.
test "a rear axle that's 9.4% faster than the front one is steady enough" {
  script: List<Step> = [:move_to(4_000), :set_speed(5.3), :move_to(4_200), :set_speed(5.4)]
  expect weigh(rigid(script, speed: 4.9)) is :valid(_)
}

test "one that's 43% faster isn't, however slow they both are" {
  script: List<Step> = [:move_to(4_000), :set_speed(0.2), :move_to(4_300), :set_speed(0.1)]
  expect weigh(rigid(script, speed: 0.1)) == :invalid(:unsteady, 2)
}

test "one that crosses at 15.04 km/h is too fast" {
  script: List<Step> = [:move_to(4_000), :set_speed(15.1), :move_to(4_200), :set_speed(15)]
  expect weigh(rigid(script, speed: 15)) == :invalid(:fast, 2)
}

// Part of the rear axle's way between the strips. `change` is from the truck's first speed, in
// tenths of a km/h.
data Leg { length: Int, change: Int } where 1 <= length <= 200 and -16 <= change <= 16

test "a truck's pace is judged by its axles' real speeds" (speed: Slow, legs: List<Leg>) {
  var script: List<Step> = [:move_to(4_000)], position = 4_000, tenths = speed.units, rear = 0.0
  for leg in legs.first_items(15) {
    length = min(leg.length, 4_500 - position)
    position += length
    tenths = max(speed.units + leg.change, 1)
    script.append([:set_speed(Kmh.units(tenths)), :move_to(position)])
    rear += exact_micros(length, tenths)
  }

  rear += exact_micros(4_500 - position, tenths)
  front = exact_micros(500, speed.units)
  (short, long) = (min(front, rear), max(front, rear))

  // The clock's error may excuse a truck that's over a limit by a hair, but never condemns one.
  match weigh(rigid(script, speed)) {
    :valid(_) => expect short + 100.0 >= 120_000.0 and long - 100.0 <= 1.1 * (short + 100.0)
    :invalid(:fast, _) => expect short < 120_000.0
    :invalid(fault, _) => expect fault == :unsteady and long > 1.1 * short
  }
}

fn exact_micros(millimeters: Int, tenths: Int) -> F64 { 36_000.0 * F64(millimeters) / F64(tenths) }

test "an axle weighs the mean of its two hits" {
  signals = [
    Signal { at: 1s, event: :hit(:first, 7_000) },
    Signal { at: 2s, event: :hit(:second, 7_101) },
  ]
  expect measure(signals) is :valid(measured) and measured.axles == [7_051]
}

test "one stream of signals is split back into its vehicles" (fleet: List<Parts>) {
  crossings = fleet.map(parts => parts.truck().cross())
  var scale = Scale(), vehicles = List<List<Signal>>()
  for crossing in crossings {
    for signal in crossing {
      if scale.hear(signal) is some(vehicle) { vehicles.push(vehicle) }
      expect scale.is_loop_occupied() == (signal.event is not :loop_cleared)
    }
  }

  expect vehicles == crossings
}
