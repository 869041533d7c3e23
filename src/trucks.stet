// A scripted vehicle, and the signals that it makes as it crosses the strips.
import ./sensors {
  Event, has_standstill, is_on_loop, is_one_vehicle, is_steady, micros_to_travel, Signal, Strip,
  strip_gap, travel_time,
}
import ./units { Kilograms, max_axles, Name, Spacing, Speed }

pub const max_steps = 32

// A truck is on the loop while any axle is within this many millimeters of the strips, or of the
// barrier.
const loop_reach = 2_000
const leaving_speed: Speed = 10

// How far the front axle is past the first strip, in millimeters.
pub type Position = Int where 0 <= it <= max_axles * 20_000
pub type Pause = Duration where 1ms <= it <= 1h

pub type Step =
  | move_to(Position)  // The truck reverses if that's behind it.
  | stop(Pause)
  | set_speed(Speed)

// What the driver's papers say that the truck weighs.
pub data Declaration { tare: Kilograms, cargo: Kilograms }

pub fn Declaration.gross(self) -> Int { @tare + @cargo }

// The script begins as the front axle reaches the first strip. When it ends, the truck drives on.
pub data Truck {
  plate: Name,
  declaration: Declaration,
  axles: List<Kilograms>,
  spacings: List<Spacing>,
  speed: Speed,
  script: List<Step> = [],
}
  where 2 <= axles.size <= max_axles
    and spacings.size == axles.size - 1
    and script.size <= max_steps

// Whether they differ only in how they're driven.
pub spec fn Truck.is_same_vehicle(self, other: Truck) -> Bool {
  @plate == other.plate
    and @declaration == other.declaration
    and @axles == other.axles
    and @spacings == other.spacings
}

// The position at which the last axle is on the second strip.
pub fn Truck.last_position(self) -> Int { @spacings.sum() + strip_gap }

// How long the truck occupies the loop's other coil, as it drives out under the barrier.
pub fn Truck.time_to_leave(self) -> Duration {
  travel_time(@spacings.sum() + 2 * loop_reach, leaving_speed)
}

// Whether the script is all played on the strips.
pub fn Truck.stays_on_strips(self) -> Bool {
  @script.all(step => step is not :move_to(position) or position <= @last_position())
}

pub spec fn Truck.stops_or_reverses(self) -> Bool {
  any j in 0..@script.size { is_stop_or_reversal(@script, j) }
}

spec fn is_stop_or_reversal(script: [Step], j: Int) -> Bool {
  script.get(j) is some(:stop(_))
    or (script.get(j) is some(:move_to(later))
      and any i in 0..j { script.get(i) is some(:move_to(earlier)) and later < earlier })
}

// Whether all that comes between the loop's two signals is each axle's hit on each strip, in turn.
pub spec fn Truck.hits_each_strip_once(self, signals: [Signal]) -> Bool {
  signals.size == 2 * @axles.size + 2 and every i, load in @axles {
    signals[2 * i + 1].event == :hit(:first, load)
      and signals[2 * i + 2].event == :hit(:second, load)
  }
}

// Returns the signals in the order of their times.
pub fn Truck.cross(self) -> List<Signal> {
  claim is_one_vehicle(result)
  claim if @stops_or_reverses() { has_standstill(result) }
  claim if @stays_on_strips() and not @stops_or_reverses() { not has_standstill(result) }
  claim has_standstill(result) or @hits_each_strip_once(result)
  claim if @script.is_empty() { is_steady(result, @spacings, @speed) }

  var drive = Drive { marks: @marks(), speed: @speed }
  spec marks = drive.marks
  drive.report(:loop_occupied)
  drive.move_to(0)
  spec at_first_strip = drive
  for done, step in @script {
    invariant if done == 0 { identical(drive, at_first_strip) }
    invariant drive.marks == marks and is_on_loop(drive.signals)
    invariant has_standstill(drive.signals) or drive.has_hit_each_mark_behind()

    // It stands still only if its script makes it.
    invariant if not @stops_or_reverses() {
      not has_standstill(drive.signals)
        and (drive.position == 0 or any j in 0..done {
          @script[j] is :move_to(earlier) and earlier == drive.position
        })
    }

    // Until it has stood still, the truck has only gone forward.
    invariant has_standstill(drive.signals)
      or (not drive.is_reversing and every j in 0..done {
        not is_stop_or_reversal(@script, j)
          and if @script[j] is :move_to(earlier) { earlier <= drive.position }
      })

    match step {
      :move_to(position) => drive.move_to(position)
      :stop(pause) => drive.stop(pause)
      :set_speed(speed) => drive.speed = speed
    }
  }

  drive.move_to(@last_position() + loop_reach)
  drive.report(:loop_cleared)
  drive.signals
}

// A position at which one of the truck's axles is on a strip.
data Mark { position: Int, strip: Strip, load: Kilograms }

spec fn is_ascending(marks: [Mark]) -> Bool {
  every j in 0..marks.size {
    every i in 0..j { marks[i].position <= marks[j].position }
  }
}

fn Truck.marks(self) -> List<Mark> {
  claim is_ascending(result) and result.size == 2 * @axles.size
  claim every mark in result { 0 <= mark.position <= @spacings.sum() + strip_gap }
  claim every i, load in @axles {
    result[2 * i].strip is :first
      and result[2 * i].load == load
      and result[2 * i + 1].strip is :second
      and result[2 * i + 1].load == load
      and result[2 * i].position == @spacings[..i].sum()
      and result[2 * i + 1].position == @spacings[..i].sum() + strip_gap
  }

  var marks = List<Mark>()
  for index, load in @axles {
    invariant every mark in marks {
      0 <= mark.position <= @spacings[..max(index - 1, 0)].sum() + strip_gap
    }

    position = @spacings[..index].sum()
    marks.push(Mark { position, strip: :first, load })
    marks.push(Mark { position: position + strip_gap, strip: :second, load })
  }

  marks
}

// A truck partway across.
type Drive {
  marks: List<Mark>,
  speed: Speed,
  position: Int = -loop_reach,
  is_reversing: Bool = false,
  now: Duration = 0s,
  signals: List<Signal> = [],
}

// Whether it has hit the marks up to its position, once each and in order, and no others.
spec fn Drive.has_hit_each_mark_behind(self) -> Bool {
  hit_count = @signals.size - 1
  0 <= hit_count <= @marks.size
    and (every i, mark in @marks { (i < hit_count) == (mark.position <= @position) })
    and every i in 0..hit_count {
      @signals[i + 1].event == :hit(@marks[i].strip, @marks[i].load)
    }
}

fn Drive.report(edit self, event: Event) { @signals.push(Signal { at: @now, event }) }

fn Drive.stop(edit self, pause: Pause) {
  @report(:standstill)
  @now += pause
}

fn Drive.move_to(edit self, target: Int) {
  claim @position == target and @marks == old @marks and @speed == old @speed
  claim (old @signals).is_prefix_of(@signals)
  claim if is_on_loop(old @signals) { is_on_loop(@signals) }
  claim if has_standstill(old @signals) { has_standstill(@signals) }
  claim if not old @is_reversing {
    if target < old @position { has_standstill(@signals) } else { not @is_reversing }
  }

  // Going forward, it hits each mark on the way.
  claim if not old @is_reversing and target >= old @position {
    has_standstill(@signals) == has_standstill(old @signals)
      and if is_ascending(@marks) and (old self).has_hit_each_mark_behind() {
        @has_hit_each_mark_behind()
      }
  }

  // Each is timed by its distance. The bounds only keep the times far from a Duration's limits.
  claim if not old @is_reversing
      and old @position <= target <= 1_000_000
      and old @position >= -loop_reach
      and 0s <= old @now <= 24h {
    @now.micros() == old @now.micros() + micros_to_travel(target - old @position, @speed)
      and if is_ascending(@marks) and (old self).has_hit_each_mark_behind() {
        every i in old @signals.size..@signals.size {
          @signals[i].at.micros()
            == old @now.micros() + micros_to_travel(@marks[i - 1].position - old @position, @speed)
        }
      }
  }

  if target == @position { return }

  // A truck can't change direction without standing still for an instant.
  if (target < @position) != @is_reversing { @report(:standstill) }
  @is_reversing = target < @position

  // An axle that's exactly on a strip has crossed it, and hits it again if it backs off.
  (low, high) = (min(@position, target), max(@position, target))
  var crossed = @marks.filter(mark => low < mark.position <= high)
  proof crossed_marks_are_a_run(@marks, old @signals.size - 1, low, high)
  if @is_reversing { crossed.reverse() }
  spec earlier = @signals
  for done, mark in crossed {
    invariant @signals.size == earlier.size + done and earlier.is_prefix_of(@signals)

    at = @now + travel_time((mark.position - @position).abs(), @speed)
    @signals.push(Signal { at, event: :hit(mark.strip, mark.load) })
  }

  @now += travel_time(high - low, @speed)
  @position = target
}

// If the first `behind` marks are those up to `low`, then the marks from there to `high` come next.
proof fn crossed_marks_are_a_run(marks: [Mark], behind: Int, low: Int, high: Int) {
  spec crossed = marks.filter(mark => low < mark.position <= high)
  claim if is_ascending(marks)
      and low <= high
      and 0 <= behind <= marks.size
      and every i, mark in marks { (i < behind) == (mark.position <= low) } {
    behind + crossed.size <= marks.size
      and (every i in 0..crossed.size { crossed[i] == marks[behind + i] })
      and every i, mark in marks { (i < behind + crossed.size) == (mark.position <= high) }
  }

  if marks.size > 0 {
    crossed_marks_are_a_run(marks[..marks.size - 1], min(behind, marks.size - 1), low, high)
  }
}
