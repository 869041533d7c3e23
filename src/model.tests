// Random trucks and classes, and the verdict that README.md and NOTES.md say each truck should get.
// It imports none of the program, so that it can't share a mistake with it.
import sim

// Common layouts of two to seven axles, and some whose spacings are on the edge of a group.
const layouts: List<List<Int>> = [
  [4_000],
  [1_800],
  [4_000, 1_300],
  [1_800, 3_000, 1_800],
  [3_600, 5_700, 1_310, 1_310],
  [3_200, 1_350, 5_700, 1_310, 1_800, 1_310],
]

// In tenths of a km/h. At each, a millimeter takes a whole number of microseconds, so the model
// needn't round its times. Neighbors differ by a little under or over a tenth.
const whole_speeds: List<Int> = [45, 48, 50, 72, 75, 80, 90, 96, 100, 120, 125, 144, 150, 160]

fn around(middle: Int, reach: Int) -> Int { middle - reach + Sim.below(2 * reach + 1) }

pub fn joined(numbers: [Int]) -> Text { numbers.map(n => "{n}").join(",") }

fn kmh(tenths: Int) -> Text { "{tenths / 10}.{tenths % 10}" }

fn nearest(dividend: Int, divisor: Int) -> Int { (dividend + divisor / 2) / divisor }

// ## Classes

pub data ModelClass {
  name: Text,
  ranges: List<(Int, Int)>,
  gross: Int,
  axle: Int,
  tandem: Int?,
  tridem: Int?,
}

// A layout has two names, whose classes may or may not overlap.
pub fn random_class() -> ModelClass {
  kind = Sim.below(layouts.size)
  var ranges = layouts[kind].map(spacing => (spacing - 300, spacing + 300))
  (name, middle) = (sim.one_of(["long", "short"]), around(layouts[kind][0], 1))
  ranges[0] = if name == "long" { (middle + 1, ranges[0].1) } else { (ranges[0].0, middle) }
  ModelClass {
    name: "{name}-{kind}",
    ranges,
    gross: around(8_300, 300) * (ranges.size + 1),
    axle: around(9_000, 100),
    tandem: if Sim.below(4) == 0 { none } else { around(17_000, 500) },
    tridem: if Sim.below(4) == 0 { none } else { around(25_000, 500) },
  }
}

// Each of its gaps is always in a group, never in one, or either, and often only just.
pub fn random_borderline_class() -> ModelClass {
  ends = [600, 1_799, 1_800, 1_801, 1_802, 20_000]
  ranges = List.filled_by(1 + Sim.below(6), _ => {
    (a, b) = (sim.one_of(ends), sim.one_of(ends))
    (min(a, b), max(a, b))
  })

  ModelClass { ..random_class(), ranges }
}

pub fn ModelClass.request(self) -> Text {
  ranges = @ranges.map(((low, high)) => "{low}-{high}").join(",")
  "CLASS {@name} spacings={ranges} {@limits()}"
}

fn ModelClass.limits(self) -> Text {
  "gross={@gross} axle={@axle}"
    + (@tandem.map(limit => " tandem={limit}") else "")
    + (@tridem.map(limit => " tridem={limit}") else "")
}

pub fn ModelClass.overlaps(self, other: ModelClass) -> Bool {
  @ranges.size == other.ranges.size and every i, (low, high) in @ranges {
    max(low, other.ranges[i].0) <= min(high, other.ranges[i].1)
  }
}

// The group limit that it needs and leaves out, if it gives the other. Only whether each gap is
// close matters, so this tries every vehicle whose spacings are at the ends of the ranges.
pub fn ModelClass.forgotten_limit(self) -> Text? {
  var vehicles: List<List<Int>> = [[]]
  for (low, high) in @ranges {
    vehicles = vehicles.map(front => front + [low]) + vehicles.map(front => front + [high])
  }

  axles = List.filled(@ranges.size + 1, 0)
  sizes = vehicles.flat_map(spacings => grouped(axles, spacings).map(group => group.size))
  match (@tandem, @tridem) {
    (none, some(_)) if sizes.has(2) => "tandem"
    (some(_), none) if sizes.any(size => size >= 3) => "tridem"
    else => none
  }
}

fn ModelClass.fits(self, spacings: [Int]) -> Bool {
  @ranges.size == spacings.size and every i, (low, high) in @ranges { low <= spacings[i] <= high }
}

// ## Trucks

// Positions are the front axle's, in millimeters past the first strip.
pub type Driving =
  | steady
  | stops(at: Int, ms: Int)
  | reverses(at: Int, back_to: Int)
  | changes_speed(at: Int, to: Int, until: Int)

pub data Sent {
  plate: Text,
  tare: Int,
  cargo: Int,
  axles: List<Int>,
  spacings: List<Int>,
  speed: Int,
  driving: Driving,
}

pub fn random_truck(plate: Str) -> Sent {
  layout = layouts[Sim.below(layouts.size)]
  spacings = layout.map(spacing => around(spacing, sim.one_of([1, 1, 330])))
  axles = List.filled_by(spacings.size + 1, _ => around(8_000, 1_100))
  end = spacings.sum() + 500
  here = 1 + Sim.below(end)
  pace = 1 + Sim.below(whole_speeds.size - 2)
  driving: Driving = match Sim.below(8) {
    0 => :stops(here, 1 + Sim.below(3_000))
    1 => :reverses(here, Sim.below(here))
    2..=4 => :changes_speed(here, whole_speeds[around(pace, 1)], here + Sim.below(end - here + 1))
    else => :steady
  }

  speed = if driving is :changes_speed(_, _, _) { whole_speeds[pace] } else { around(95, 65) }
  tare = Sim.below(9_000)
  Sent { plate, tare, cargo: around(axles.sum() - tare, 250), axles, spacings, speed, driving }
}

pub fn Sent.request(self) -> Text {
  script: Text = match @driving {
    :steady => ""
    :stops(at, ms) => " script=to:{at},stop:{ms}"
    :reverses(at, back_to) => " script=to:{at},to:{back_to}"
    :changes_speed(at, to, until) =>
      " script=to:{at},speed:{kmh(to)},to:{until},speed:{kmh(@speed)}"
  }

  "TRUCK {@plate} tare={@tare} cargo={@cargo} axles={joined(@axles)} "
    + "spacings={joined(@spacings)} speed={kmh(@speed)}{script}"
}

// The positions at which an axle reaches the first strip.
fn Sent.arrivals(self) -> List<Int> { List.filled_by(@axles.size, i => @spacings[..i].sum()) }

// When the truck reaches that position, in microseconds. Only for one that changes speed.
fn Sent.time_at(self, position: Int) -> Int {
  :changes_speed(at, to, until) = @driving else panic("its times aren't whole")
  changed = position.clamp(at, until) - at
  changed * (36_000 / to) + (position - changed) * (36_000 / @speed)
}

// Each axle's microseconds between the strips, the mean speed, and the spacings that those suggest.
data Timing { transits: List<Int>, speed: Int, spacings: List<Int> }

fn Sent.timing(self) -> Timing {
  if @driving is :steady {
    return Timing { transits: [500 * 36_000 / @speed], speed: @speed, spacings: @spacings }
  }

  times = @arrivals().map(position => (@time_at(position), @time_at(position + 500)))
  transits = times.map(((first, second)) => second - first)
  Timing {
    transits,
    speed: nearest(500 * 36_000 * transits.size, transits.sum()),
    spacings: List.filled_by(@spacings.size, i => {
      apart = times[i + 1].0 - times[i].0 + times[i + 1].1 - times[i].1
      nearest(500 * apart, transits[i] + transits[i + 1])
    }),
  }
}

fn Sent.fault(self) -> Text? {
  if @driving is :stops(_, _) { return "stopped" }
  if @driving is :reverses(at, back_to) {
    recrosses = @arrivals().any(first => back_to < first <= at or back_to < first + 500 <= at)
    return if recrosses { "reversed" } else { "stopped" }
  }

  // Each time may be out by 50 microseconds.
  times = @timing().transits
  if times.any(time => 150 * (time + 50) < 500 * 36_000) { return "fast" }
  if times.any(a => times.any(b => 10 * (a - 50) > 11 * (b + 50))) { "unsteady" } else { none }
}

// ## Verdicts

pub data Table { classes: List<ModelClass> = [], tolerance: Int = 200 }

// The part of a weighing's line from its verdict up to its outcome.
pub fn Table.verdict(self, truck: Sent) -> Text {
  if truck.fault() is some(fault) { return "invalid fault={fault} axle_count={truck.axles.size}" }

  Timing { spacings, speed, .. } = truck.timing()
  groups = grouped(truck.axles, spacings)
  class = @classes.first_where(class => class.fits(spacings))
  var findings: List<Text> =
    class.map(found => found.overloads(groups).map(over => over.0)) else ["unclassified"]
  gross = truck.axles.sum()
  if (gross - truck.tare - truck.cargo).abs() > @tolerance { findings.push("misdeclared") }

  verdict: Text = if findings.is_empty() { "pass" } else { "hold findings={findings.join(",")}" }
  name = class.map(found => " class={found.name}") else ""
  "{verdict}{name} gross={gross} axles={joined(truck.axles)} spacings={joined(spacings)} "
    + "groups={groups.map(group => "{group.size}:{group.sum()}").join(",")} speed={kmh(speed)}"
}

// What LIMITS should say, from now on, of a truck that's weighed now.
pub fn Table.limits(self, truck: Sent) -> Text {
  class =
    @classes.first_where(class => truck.fault() is none and class.fits(truck.timing().spacings))
  "tolerance={@tolerance}" + (class.map(found => " class={found.name} {found.limits()}") else "")
}

// The end of a parked truck's line in YARD, given how it crossed.
pub fn Table.over(self, truck: Sent) -> Text {
  if truck.fault() is not none { return "" }

  spacings = truck.timing().spacings
  class = @classes.first_where(class => class.fits(spacings)) else return ""
  over = class.overloads(grouped(truck.axles, spacings)).map(((name, excess)) => "{name}:{excess}")
  if over.is_empty() { "" } else { " over={over.join(",")}" }
}

fn grouped(axles: [Int], spacings: [Int]) -> List<List<Int>> {
  var groups: List<List<Int>> = []
  for i, load in axles {
    if i == 0 or spacings[i - 1] > 1_800 { groups.push([]) }
    groups[groups.size - 1].push(load)
  }

  groups
}

// The name of each limit that's exceeded, and the excess.
fn ModelClass.overloads(self, groups: [List<Int>]) -> List<(Text, Int)> {
  axles = groups.flat_map(group => group)
  var excesses: List<(Text, Int)> = [("gross", axles.sum() - @gross)]
  for i, load in axles { excesses.push(("axle:{i + 1}", load - @axle)) }
  for i, group in groups {
    limit = match group.size {
      1 => none
      2 => @tandem
      else => @tridem
    }

    if limit is some(most) { excesses.push(("group:{i + 1}", group.sum() - most)) }
  }

  excesses.filter(((_, excess)) => excess > 0)
}
