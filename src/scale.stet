// Assembles the sensors' signals into vehicles, and measures each one. It never sees a script.
part proofs/scale

import server/store
import ./sensors {
  has_standstill, is_one_vehicle, is_steady, micros_to_travel, Signal, speed_over, Strip, strip_gap,
  travel_time,
}
import ./units { divide_to_nearest, Kilograms, Kmh, max_axles, Spacing, Speed }

const max_speed: Kmh = 15
const max_speed_change_percent = 10

// How far out an axle's time between the strips can be. Each step of a script can lose 1us.
const clock_error = 50us

// ## Telling vehicles apart

// A vehicle is all that's heard until the loop clears.
pub type Scale { pub readonly heard: List<Signal> = [] }

pub Scale is store.Row

pub fn Scale.new() -> Scale { Scale {} }

pub fn Scale.is_loop_occupied(self) -> Bool { not @heard.is_empty() }

// Returns a vehicle's signals, if this was its last.
pub fn Scale.hear(edit self, signal: Signal) -> List<Signal>? {
  // Each signal is handed over once, with one vehicle, and nothing is left for the next.
  claim (result is not none) == (signal.event is :loop_cleared)
  claim if result is some(vehicle) {
    vehicle == old @heard + [signal] and @heard.is_empty()
  } else {
    @heard == old @heard + [signal]
  }

  @heard.push(signal)
  if signal.event is :loop_cleared { replace(edit @heard, []) } else { none }
}

// ## Measuring a vehicle

pub type Fault =
  | reversed  // An axle backed over a strip.
  | stopped   // The vehicle stood still, if only to reverse without reaching a strip.
  | fast      // An axle crossed at over `max_speed`.
  | unsteady  // The axles crossed at speeds too different to tell how they're spaced.

// Axles and spacings are in order from the front, and spacings are in millimeters.
pub type Measurement {
  pub readonly speed: Kmh,
  pub readonly axles: List<Kilograms>,
  pub readonly spacings: List<Int>,
  pub readonly gross: Int,
}
  claim @gross == @axles.sum()
  claim @spacings.size == @axles.size - 1

pub Measurement is store.Row, Equal

// An invalid reading has no weights, so that none can be used by mistake.
pub type Reading = valid(Measurement) | invalid(fault: Fault, axle_count: Int)

data Hit { at: Duration, strip: Strip, load: Kilograms }

// One axle's way from the first strip to the second.
data Axle { arrived: Duration, transit: Duration, load: Kilograms }

// The vehicle has to have left by the far end, as all do in this lane.
pub fn measure(signals: [Signal]) -> Reading {
  claim if has_standstill(signals) { result is :invalid(_, _) }

  // Every hit is used once. An axle is a hit on each strip, and weighs what they read.
  spec all_hits = hits_in(signals)
  claim if result is :valid(measured) {
    signals.count(signal => signal.event is :hit(_, _)) == all_hits.size == 2 * measured.axles.size
      and every i, load in measured.axles { is_axle(all_hits[2 * i], all_hits[2 * i + 1], load) }
  }

  // It isn't accused of stopping or reversing without cause.
  claim if result is :invalid(:stopped, _) { has_standstill(signals) }
  claim if result is :invalid(:reversed, _) { not is_all_forward(all_hits) }

  // A refusal for pace is deserved, whatever the clock's error. At 15 km/h, a transit takes 120 ms.
  spec transits = range_list(0, all_hits.size / 2).map(i => transit_at(all_hits, i))
  claim if result is :invalid(:fast, _) {
    any time in transits { time + 50 < 120_000 }
  }

  claim if result is :invalid(:unsteady, _) {
    any long in transits {
      any short in transits { 10 * (long - 50) > 11 * (short + 50) }
    }
  }

  // And a vehicle that deserves one gets no weight.
  claim if result is :valid(_) {
    every long in transits {
      long + 50 >= 120_000 and every short in transits { 10 * (long - 50) <= 11 * (short + 50) }
    }
  }

  claim if result is :valid(measured) and is_within_a_day(all_hits) {
    every i, length in measured.spacings { length == spacing_at(all_hits, i) }
  }

  hits = hits_in(signals)
  axle_count = count_axles(hits)
  if not is_all_forward(hits) { return :invalid(:reversed, axle_count) }
  if signals.any(signal => signal.event is :standstill) { return :invalid(:stopped, axle_count) }
  if hits.is_empty() or hits.size % 2 != 0 { panic("the vehicle didn't cross both strips") }

  axles = List.filled_by(hits.size / 2, i => pair(hits[2 * i], hits[2 * i + 1]))
  if pace_fault(axles) is some(fault) { return :invalid(fault, axle_count) }

  loads = axles.map(axle => axle.load)
  :valid(Measurement {
    speed: speed_over(strip_gap * axles.size, axles.sum(axle => axle.transit)),
    axles: loads,
    spacings: List.filled_by(axles.size - 1, i => spacing(axles[i], axles[i + 1])),
    gross: loads.sum(load => Int(load)),
  })
}

spec fn is_axle(first: Hit, second: Hit, load: Int) -> Bool {
  first.strip is :first
    and second.strip is :second
    and 0 <= 2 * load - first.load - second.load <= 1
}

// How many microseconds an axle took from one strip to the other.
spec fn transit_at(hits: [Hit], axle: Int) -> Int {
  if hits.get(2 * axle) is some(first) and hits.get(2 * axle + 1) is some(second) {
    (second.at - first.at).micros()
  } else {
    0
  }
}

// The distance from an axle to the next, by their hits' times.
spec fn spacing_at(hits: [Hit], axle: Int) -> Int {
  (a, b) = (time_of(hits, 2 * axle), time_of(hits, 2 * axle + 1))
  (c, d) = (time_of(hits, 2 * axle + 2), time_of(hits, 2 * axle + 3))
  nearest(strip_gap * (c - a + d - b), b - a + d - c)
}

// The arithmetic of times is exact over any such crossing.
spec fn is_within_a_day(hits: [Hit]) -> Bool {
  every i in 0..hits.size { 0 <= time_of(hits, i) - time_of(hits, 0) <= 24h.micros() }
}

spec fn time_of(hits: [Hit], i: Int) -> Int { hits.get(i)?.at.micros() else 0 }

spec fn nearest(dividend: Int, divisor: Int) -> Int {
  if divisor > 0 { (2 * dividend + divisor).floor_div(2 * divisor) } else { 0 }
}

fn hits_in(signals: [Signal]) -> List<Hit> {
  claim result.size == signals.count(signal => signal.event is :hit(_, _))
  claim every n, signal in signals {
    if signal.event is :hit(strip, load) {
      result.get(hits_before(signals, n)) == Hit { at: signal.at, strip, load }
    }
  }

  signals.filter_map(signal => {
    if signal.event is :hit(strip, load) { Hit { at: signal.at, strip, load } } else { none }
  })
}

spec fn hits_before(signals: [Signal], n: Int) -> Int {
  signals.first_items(n).count(signal => signal.event is :hit(_, _))
}

// A vehicle that's going forward hits the two strips in turn.
fn strip_ahead(hits_so_far: Int) -> Strip {
  if hits_so_far % 2 == 0 { :first } else { :second }
}

fn is_all_forward(hits: [Hit]) -> Bool {
  every i, hit in hits { hit.strip == strip_ahead(i) }
}

// A hit that's out of turn is an axle backing over a strip, so it undoes the hit before it. That
// way an axle counts once, however often it crosses.
fn count_axles(hits: [Hit]) -> Int {
  var forward_hits = 0
  for hit in hits {
    forward_hits += if hit.strip == strip_ahead(forward_hits) { 1 } else { -1 }
  }

  forward_hits / 2
}

fn pair(first: Hit, second: Hit) -> Axle {
  load = (first.load + second.load).ceil_div(2)
  Axle { arrived: first.at, transit: second.at - first.at, load }
}

// The vehicle gets the benefit of the clock's error, so that one that's just at a limit is allowed.
fn pace_fault(axles: [Axle]) -> Fault? {
  transits = axles.map(axle => axle.transit.micros())
  shortest = (try transits.min()) + clock_error.micros()
  longest = (try transits.max()) - clock_error.micros()
  if shortest < travel_time(strip_gap, max_speed).micros() { return :fast }
  if longest * 100 > shortest * (100 + max_speed_change_percent) { :unsteady } else { none }
}

// The time from one axle to the next is to their spacing as their transit time is to the strips'
// gap. Both strips and both axles count, so that a slight change of speed evens out.
fn spacing(front: Axle, rear: Axle) -> Int {
  at_first_strip = rear.arrived - front.arrived
  at_second_strip = at_first_strip + rear.transit - front.transit
  divide_to_nearest(
    strip_gap * (at_first_strip + at_second_strip).micros(),
    (front.transit + rear.transit).micros(),
  )
}
