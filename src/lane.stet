// The lane, which holds one truck at a time. It drives up, crosses the strips, waits at the barrier
// and leaves. Nothing here reads a clock, and time passes only in `Lane.step`.
import server/store
import ./barrier { Barrier, Motion }
import ./scale { measure, Scale }
import ./sensors { Signal }
import ./trucks { Declaration, Truck }
import ./units { Name, TruckId, WeighingNumber }
import ./verdicts { judge, Policy, Verdict }

// From the head of the queue to the loop.
const approach_time = 5s

pub data Visit { id: TruckId, truck: Truck }

pub data Weighing {
  number: WeighingNumber,
  truck: TruckId,
  plate: Name,
  declaration: Declaration,
  verdict: Verdict,
}

// A truck that's between the loop's two coils.
pub data Waiting { visit: Visit, weighing: Weighing }

pub type Stage = empty | approaching(Visit) | crossing(Visit) | waiting(Waiting) | leaving(Visit)

// What became of a truck after a weighing.
pub type Outcome = | passed

pub type Progress =
  | out_of_time
  | moved_on
  | weighed(Weighing, signals: List<Signal>)
  | let_out(WeighingNumber, Outcome)

pub type Lane {
  pub readonly stage: Stage = :empty,
  pub readonly weighing_count: Int = 0,
  countdown: Duration? = none,  // Until a moving truck's next signal or stage.
  upcoming: List<Signal> = [],  // What a crossing truck has yet to signal, with the soonest last.
  scale: Scale = Scale(),
  barrier: Barrier = Barrier(),
}
  // While a truck is under the barrier, the loop knows it, and the arm is all the way up.
  claim if @stage is :leaving(_) { @scale.is_loop_occupied() and @barrier.is_up() }

  // The barrier never lowers while the loop is occupied.
  claim every method {
    if old @is_loop_occupied() { @barrier.lift >= old @barrier.lift }
  }

  // A truck drives out only from the barrier, and only if its weighing passed.
  claim every method {
    if @stage is :leaving(visit) and old @stage != @stage {
      old @stage is :waiting(waiting)
        and waiting.visit == visit
        and waiting.weighing.verdict.is_pass()
    }
  }

pub Lane is store.Row

pub fn Lane.new() -> Lane { Lane {} }

pub fn Lane.is_loop_occupied(self) -> Bool { @scale.is_loop_occupied() }

pub fn Lane.barrier_motion(self) -> Motion { @barrier.motion(@should_open(), @is_loop_occupied()) }

fn Lane.should_open(self) -> Bool { @stage is :waiting(waiting) and @permit(waiting) is not none }

// Why the waiting truck may leave, or none if it may not.
fn Lane.permit(self, waiting: Waiting) -> Outcome? {
  if waiting.weighing.verdict.is_pass() { :passed } else { none }
}

pub fn Lane.admit(edit self, visit: Visit) {
  require @stage is :empty

  @stage = :approaching(visit)
  @countdown = approach_time
}

// ## Time

// Spends time until the next thing happens, or until there's none left. So the loop's state doesn't
// change while the barrier moves.
pub fn Lane.step(edit self, edit time_left: Duration, policy: Policy) -> Progress {
  require time_left >= 0s

  // A weighing gets the next number, and is the verdict on what the sensors signaled.
  claim if result is :weighed(weighing, signals) {
    Int(weighing.number) == @weighing_count == old @weighing_count + 1
      and weighing.verdict == judge(measure(signals), weighing.declaration, policy)
      and @stage is :waiting(waiting)
      and waiting.weighing == weighing
  } else {
    @weighing_count == old @weighing_count
  }

  wait = @time_to_next_event()
  spent = min(wait else time_left, time_left)
  @barrier.run(spent, @should_open(), @is_loop_occupied())
  @countdown = @countdown.map(time => time - spent)
  time_left -= spent
  if wait != spent { return :out_of_time }

  match copy @stage {
    :empty => panic("nothing happens in an empty lane")
    :approaching(visit) => {
      @upcoming = visit.truck.cross().reversed()
      @stage = :crossing(visit)
      :moved_on
    }
    :crossing(visit) => {
      signal = @upcoming.pop() else panic("a crossing ends when the loop clears")
      @countdown = @upcoming.last().map(next => next.at - signal.at)
      signals = @scale.hear(signal) else return :moved_on

      @weighing_count += 1
      weighing = weigh(WeighingNumber(@weighing_count), visit, signals, policy)
      @stage = :waiting(Waiting { visit, weighing })
      :weighed(weighing, signals)
    }
    :waiting(waiting) => {
      outcome = @permit(waiting) else panic("a truck that's held has no next event")
      _ = @scale.hear(Signal { at: 0s, event: :loop_occupied })
      @stage = :leaving(waiting.visit)
      @countdown = waiting.visit.truck.time_to_leave()
      :let_out(waiting.weighing.number, outcome)
    }
    :leaving(visit) => {
      // There are no strips at the barrier, so there's nothing to weigh.
      _ = @scale.hear(Signal { at: visit.truck.time_to_leave(), event: :loop_cleared })
      @stage = :empty
      @countdown = none
      :moved_on
    }
  }
}

// Returns none if no truck is going to move.
fn Lane.time_to_next_event(self) -> Duration? {
  if @stage is not :waiting(_) { return @countdown }
  if @should_open() { @barrier.time_to_open() } else { none }
}

fn weigh(number: WeighingNumber, visit: Visit, signals: [Signal], policy: Policy) -> Weighing {
  Weighing {
    number,
    truck: visit.id,
    plate: visit.truck.plate,
    declaration: visit.truck.declaration,
    verdict: judge(measure(signals), visit.truck.declaration, policy),
  }
}
