// The lane, which holds one truck at a time. It drives up, crosses the strips, waits at the barrier
// and leaves. Nothing here reads a clock, and time passes only in `Lane.step`.
import server/store
import ./accuracy
import ./barrier { Barrier, Motion }
import ./rejection { Rejection }
import ./scale { measure, Scale }
import ./sensors { Signal }
import ./trucks { Declaration, Truck }
import ./units { Name, Speed, TruckId, WeighingNumber }
import ./verdicts { judge, Policy, Verdict }

// From the head of the queue to the loop.
const approach_time = 5s
const reweigh_speed: Speed = 5

pub data Visit { id: TruckId, truck: Truck, reweigh_of: WeighingNumber? = none }

// The truck is sent round after that weighing, and this time its driver crosses properly.
pub fn Visit.for_reweigh(self, number: WeighingNumber) -> Visit {
  Visit { id: @id, truck: Truck { ..@truck, speed: reweigh_speed, script: [] }, reweigh_of: number }
}

// Whether it's the same vehicle, sent round after that weighing to cross slowly and steadily.
pub spec fn Visit.is_reweigh_of(self, earlier: Visit, number: WeighingNumber) -> Bool {
  @id == earlier.id
    and @reweigh_of == number
    and @truck.is_same_vehicle(earlier.truck)
    and @truck.script.is_empty()
    and @truck.speed <= 15
}

pub data Weighing {
  number: WeighingNumber,
  truck: TruckId,
  plate: Name,
  reweigh_of: WeighingNumber?,
  declaration: Declaration,
  verdict: Verdict,
}

// Whether it names that truck, and any weights that it gives are that truck's own.
pub spec fn Weighing.is_of(self, visit: Visit) -> Bool {
  @truck == visit.id
    and @plate == visit.truck.plate
    and @reweigh_of == visit.reweigh_of
    and @declaration == visit.truck.declaration
    and if @verdict is :weighed(report) {
      report.measured.axles == visit.truck.axles and not visit.truck.stops_or_reverses()
    }
}

// A truck that's between the loop's two coils.
pub data Waiting { visit: Visit, weighing: Weighing, is_released: Bool = false }

pub type Stage = empty | approaching(Visit) | crossing(Visit) | waiting(Waiting) | leaving(Visit)

pub spec fn Stage.visit(self) -> Visit? {
  match self {
    :empty => none
    :approaching(visit) | :crossing(visit) | :leaving(visit) => visit
    :waiting(waiting) => waiting.visit
  }
}

// Whether an operator has released the truck that's waiting after that weighing.
pub spec fn Stage.is_released(self, number: WeighingNumber) -> Bool {
  self is :waiting(waiting) and waiting.weighing.number == number and waiting.is_released
}

// Whether that truck is in the lane, on its way to its first weighing.
pub spec fn Stage.is_first_crossing(self, id: TruckId) -> Bool {
  self is :approaching(visit) | :crossing(visit) and visit.id == id and visit.reweigh_of is none
}

// What became of a truck after a weighing.
pub type Outcome =
  | passed     // It drove out, since it passed.
  | released   // It didn't pass, but an operator let it out.
  | waved      // It didn't pass, but the barrier was ordered open.
  | reweighed  // It was sent round to cross again.
  | diverted   // It was sent to the yard, by a side road.

// The operator's standing order for the barrier. In `auto`, it opens for one truck at a time.
pub type Mode = auto | open | closed

pub type Progress =
  | out_of_time
  | moved_on
  | weighed(Weighing, signals: List<Signal>)
  | let_out(WeighingNumber, Outcome)

pub type Lane {
  pub readonly stage: Stage = :empty,
  pub readonly mode: Mode = :auto,
  pub readonly weighing_count: Int = 0,
  countdown: Duration? = none,  // Until a moving truck's next signal or stage.
  upcoming: List<Signal> = [],  // What a crossing truck has yet to signal, with the soonest last.
  scale: Scale = Scale(),
  barrier: Barrier = Barrier(),
}
  // While a truck is under the barrier, the loop knows it, and the arm is all the way up.
  claim if @stage is :leaving(_) { @scale.is_loop_occupied() and @barrier.is_up() }

  // So that the claims which start from a valid lane cover every call.
  claim every method {
    if (old self).is_valid() { @is_valid() }
  }

  // The barrier never lowers while the loop is occupied.
  claim every method {
    if old @is_loop_occupied() { @barrier.lift >= old @barrier.lift }
  }

  // Whatever the scale has heard, it never lowers on a truck that's on the strips or under it.
  claim every method {
    if (old self).is_valid() and old @stage is :crossing(_) | :leaving(_) {
      @barrier.lift >= old @barrier.lift
    }
  }

  // A truck drives out only from the barrier, and only if it passed or an operator let it.
  claim every method {
    if @stage is :leaving(visit) and old @stage != @stage {
      old @stage is :waiting(waiting)
        and waiting.visit == visit
        and old @mode is not :closed
        and (waiting.weighing.verdict.is_pass() or waiting.is_released or old @mode is :open)
    }
  }

  // Those orders come only from an operator, and a release doesn't outlast its weighing.
  claim every method except [set_mode] { @mode == old @mode }
  claim every method except [release] {
    if @stage is :waiting(waiting) and waiting.is_released { old @stage == @stage }
  }

  // A truck keeps its weighing for as long as it waits, and gets one only by crossing.
  claim every method {
    if @stage is :waiting(waiting) {
      match old @stage {
        :waiting(before) => before.visit == waiting.visit and before.weighing == waiting.weighing
        :crossing(visit) => visit == waiting.visit and @weighing_count == old @weighing_count + 1
        else => false
      }
    }
  }

  claim every method except [step] { @weighing_count == old @weighing_count }

  // No truck takes another's place, or leaves the lane but by the barrier, the side road or being
  // withdrawn.
  claim every method except [admit, reweigh, divert, withdraw] {
    @stage.visit() == (old @stage).visit() or (old @stage is :leaving(_) and @stage is :empty)
  }

pub Lane is store.Row

pub fn Lane.new() -> Lane {
  claim result.is_valid() and result.stage is :empty and result.weighing_count == 0

  Lane {}
}

// The scale has heard only what the crossing truck has signaled so far, and a waiting truck's
// weighing is its own. This isn't a claim on the type, since that would be tested on each saved
// lane that's read, by playing its truck again.
pub spec fn Lane.is_valid(self) -> Bool {
  match @stage {
    :empty => @scale.heard.is_empty()
    :approaching(_) => @scale.heard.is_empty()
    :crossing(visit) => not @upcoming.is_empty()
      and visit.truck.cross() returns _
      and @scale.heard + @upcoming.reversed() == visit.truck.cross()
      and (not @scale.heard.is_empty() or @countdown == 0s)
    :waiting(waiting) => @scale.heard.is_empty()
      and Int(waiting.weighing.number) == @weighing_count
      and waiting.weighing.is_of(waiting.visit)
    :leaving(_) => true
  }
}

pub fn Lane.is_loop_occupied(self) -> Bool { @scale.is_loop_occupied() }

// The truck that's here on its way to its first weighing, if any.
pub fn Lane.unweighed(self) -> Visit? {
  :approaching(visit) | :crossing(visit) = @stage else return none
  if visit.reweigh_of is none { visit } else { none }
}

pub fn Lane.barrier_motion(self) -> Motion {
  claim if @is_loop_occupied() { result is not :lowering }

  @barrier.motion(@should_open(), @is_loop_occupied())
}

fn Lane.should_open(self) -> Bool {
  @mode is :open or (@stage is :waiting(waiting) and @permit(waiting) is not none)
}

// Why the waiting truck may leave, or none if it may not.
fn Lane.permit(self, waiting: Waiting) -> Outcome? {
  if @mode is :closed { return none }
  if waiting.weighing.verdict.is_pass() { return :passed }
  if waiting.is_released { return :released }
  if @mode is :open { :waved } else { none }
}

pub fn Lane.admit(edit self, visit: Visit) {
  require @stage is :empty

  claim @stage == :approaching(visit)

  @stage = :approaching(visit)
  @countdown = approach_time
}

// ## An operator's orders

// Closing takes effect once the loop is clear.
pub fn Lane.set_mode(edit self, mode: Mode) {
  claim @mode == mode

  @mode = mode
}

pub fn Lane.release(edit self, number: WeighingNumber) {
  claim succeeds
    == (old @stage is :waiting(waiting)
      and waiting.weighing.number == number
      and 1 <= Int(number) <= @weighing_count
      and @mode is not :closed)
  claim if succeeds { @stage.is_released(number) }
  claim if @stage != old @stage {
    old @stage is :waiting(waiting)
      and waiting.weighing.number == number
      and @stage == :waiting(Waiting { ..waiting, is_released: true })
  }

  waiting = @waiting_after(number)
  if @mode is :closed { fail Rejection.closed }
  @stage = :waiting(Waiting { ..waiting, is_released: true })
}

// The truck goes round ahead of any that are queued or recalled.
pub fn Lane.reweigh(edit self, number: WeighingNumber) {
  claim if succeeds {
    old @stage is :waiting(waiting)
      and waiting.weighing.number == number
      and @stage is :approaching(again)
      and again.is_reweigh_of(waiting.visit, number)
  } else {
    @stage == old @stage
  }

  visit = @waiting_after(number).visit
  @stage = :empty
  @admit(visit.for_reweigh(number))
}

// Returns the truck, which has left the lane.
pub fn Lane.divert(edit self, number: WeighingNumber) -> Visit {
  claim if succeeds {
    old @stage is :waiting(waiting)
      and waiting.weighing.number == number
      and result == waiting.visit
      and @stage is :empty
  } else {
    @stage == old @stage
  }

  visit = @waiting_after(number).visit
  @stage = :empty
  visit
}

// Returns false unless that truck is here, on its way to its first weighing.
pub fn Lane.withdraw(edit self, id: TruckId) -> Bool {
  claim result == (old @stage).is_first_crossing(id)
  claim if result {
    @stage is :empty and not @is_loop_occupied()
  } else {
    identical(self, old self)
  }

  if @unweighed()?.id != id { return false }

  @stage = :empty
  @countdown = none
  @upcoming = []
  @scale = Scale()  // Or the axles that it has heard would be taken for the next truck's.
  true
}

// An order names a weighing, so that one that comes late can't be applied to the next truck.
fn Lane.waiting_after(self, number: WeighingNumber) -> Waiting {
  if not (1 <= Int(number) <= @weighing_count) { fail Rejection.missing }
  if @stage is :waiting(waiting) and waiting.weighing.number == number { return waiting }
  fail Rejection.gone
}

// ## Time

// Spends time until the next thing happens, or until there's none left. So the loop's state doesn't
// change while the barrier moves.
pub fn Lane.step(edit self, edit time_left: Duration, policy: Policy) -> Progress {
  require time_left >= 0s

  // A weighing gets the next number, and is the verdict on what the sensors signaled.
  claim if result is :weighed(weighing, signals) {
    Int(weighing.number) == @weighing_count == old @weighing_count + 1
      and weighing.verdict == judge(measure(signals), weighing.declaration, policy)
      and @stage is :waiting(waiting)
      and waiting.weighing == weighing
  } else {
    @weighing_count == old @weighing_count
  }

  // Those are the crossing truck's own signals: all of them, once each and in order.
  claim if (old self).is_valid() and result is :weighed(weighing, signals) {
    old @stage is :crossing(visit) and signals == visit.truck.cross() and weighing.is_of(visit)
  }

  // While a truck is on the strips, no time passes with the loop clear.
  claim if (old self).is_valid() and old @stage is :crossing(_) {
    old @is_loop_occupied() or (time_left == old time_left and @is_loop_occupied())
  }

  // A truck's setting off is reported, with its weighing and the true reason.
  claim (result is :let_out(_, _)) == (old @stage is :waiting(_) and @stage is not :waiting(_))
  claim if result is :let_out(number, outcome) {
    old @stage is :waiting(waiting)
      and number == waiting.weighing.number
      and @mode is not :closed
      and match outcome {
        :passed => waiting.weighing.verdict.is_pass()
        :released => waiting.is_released and not waiting.weighing.verdict.is_pass()
        :waved => @mode is :open and not waiting.weighing.verdict.is_pass()
        :reweighed | :diverted => false
      }
  }

  // A truck that may go does go, once the barrier has had time to rise.
  claim if old @stage is :waiting(waiting) and old time_left >= 3s and @mode is not :closed {
    (result is :let_out(_, _))
      == (waiting.weighing.verdict.is_pass() or waiting.is_released or @mode is :open)
  }

  wait = @time_to_next_event()
  spent = min(wait else time_left, time_left)
  @barrier.run(spent, @should_open(), @is_loop_occupied())
  @countdown = @countdown.map(time => time - spent)
  time_left -= spent
  if wait != spent { return :out_of_time }

  match copy @stage {
    :empty => panic("nothing happens in an empty lane")
    :approaching(visit) => {
      @upcoming = visit.truck.cross().reversed()
      @stage = :crossing(visit)
      :moved_on
    }
    :crossing(visit) => {
      signal = @upcoming.pop() else panic("a crossing ends when the loop clears")
      @countdown = @upcoming.last().map(next => next.at - signal.at)
      signals = @scale.hear(signal) else return :moved_on

      // The scale has now heard the whole crossing, so any weights are the truck's own.
      proof accuracy.a_valid_weight_is_the_trucks_own(visit.truck)

      // And it has none if it stopped or reversed.
      proof accuracy.stopping_or_reversing_gets_no_weight(visit.truck)

      @weighing_count += 1
      weighing = weigh(WeighingNumber(@weighing_count), visit, signals, policy)
      @stage = :waiting(Waiting { visit, weighing })
      :weighed(weighing, signals)
    }
    :waiting(waiting) => {
      outcome = @permit(waiting) else panic("a truck that's held has no next event")
      _ = @scale.hear(Signal { at: 0s, event: :loop_occupied })
      @stage = :leaving(waiting.visit)
      @countdown = waiting.visit.truck.time_to_leave()
      :let_out(waiting.weighing.number, outcome)
    }
    :leaving(visit) => {
      // There are no strips at the barrier, so there's nothing to weigh.
      _ = @scale.hear(Signal { at: visit.truck.time_to_leave(), event: :loop_cleared })
      @stage = :empty
      @countdown = none
      :moved_on
    }
  }
}

// Whether time can pass without changing anything.
pub fn Lane.is_at_rest(self) -> Bool {
  @time_to_next_event() is none and @barrier_motion() is :up | :down
}

// Returns none if no truck is going to move.
fn Lane.time_to_next_event(self) -> Duration? {
  if @stage is not :waiting(_) { return @countdown }
  if @should_open() { @barrier.time_to_open() } else { none }
}

fn weigh(number: WeighingNumber, visit: Visit, signals: [Signal], policy: Policy) -> Weighing {
  Weighing {
    number,
    truck: visit.id,
    plate: visit.truck.plate,
    reweigh_of: visit.reweigh_of,
    declaration: visit.truck.declaration,
    verdict: judge(measure(signals), visit.truck.declaration, policy),
  }
}
