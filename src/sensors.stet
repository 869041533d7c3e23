// The lane's sensors, and what they report. This is all that the scale learns of a vehicle.
import ./units { divide_to_nearest, Kilograms, Kmh, Spacing, Speed }

// From the first weighing strip to the second, in millimeters. It's less than any Spacing, so an
// axle has crossed both before the next one arrives.
pub const strip_gap = 500

// At 0.1 km/h, a millimeter takes this long.
const time_per_mm_at_a_crawl = 36ms

pub type Strip = first | second

pub type Event =
  | loop_occupied
  | hit(strip: Strip, load: Kilograms)  // An axle crossed a strip, in either direction.
  | standstill                          // What's on the loop has stopped moving.
  | loop_cleared

// `at` counts from when the vehicle reached the loop.
pub data Signal { at: Duration, event: Event }

pub spec fn has_standstill(signals: [Signal]) -> Bool {
  any signal in signals { signal.event is :standstill }
}

// The loop is occupied before anything else is signaled, and clears only once, after all the rest.
pub spec fn is_one_vehicle(signals: [Signal]) -> Bool {
  is_on_loop(signals[..max(signals.size - 1, 0)])
    and signals[signals.size - 1].event is :loop_cleared
}

pub spec fn is_on_loop(signals: [Signal]) -> Bool {
  signals.size > 0
    and signals[0].event is :loop_occupied
    and every i in 1..signals.size { signals[i].event is :hit(_, _) | :standstill }
}

// Whether the hits, which follow the loop's first signal, are timed as they are when axles with
// those spacings cross at one speed.
pub spec fn is_steady(signals: [Signal], spacings: [Spacing], speed: Speed) -> Bool {
  signals.size == 2 * spacings.size + 4 and every i in 0..=spacings.size {
    (start, position) = (signals[1].at.micros(), spacings[..i].sum())
    signals[2 * i + 1].at.micros() == start + micros_to_travel(position, speed)
      and signals[2 * i + 2].at.micros() == start + micros_to_travel(position + strip_gap, speed)
  }
}

// At 3.6 km/h, a millimeter takes a millisecond.
pub spec fn micros_to_travel(millimeters: Int, speed: Speed) -> Int {
  36_000 * millimeters / speed.units
}

pub fn travel_time(millimeters: Int, speed: Kmh) -> Duration {
  require speed > 0

  time_per_mm_at_a_crawl * millimeters / speed.units
}

// Rounds to the nearest 0.1 km/h.
pub fn speed_over(millimeters: Int, time: Duration) -> Kmh {
  require time > 0s

  Kmh.units(divide_to_nearest((time_per_mm_at_a_crawl * millimeters).micros(), time.micros()))
}
