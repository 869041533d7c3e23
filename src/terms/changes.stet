// How a state may differ from an earlier one, in the terms that claims use. Nothing here runs.
part of state

// What `State.rules` asks, in a form that a claim can state of one part of a change.
pub spec fn State.follows_from(self, before: State) -> Bool {
  (if before.has_valid_classes() { @has_valid_classes() })
    and (if before.matches_records() { @matches_records() })
    and (if before.matches_records() and before.tracks_every_truck() { @tracks_every_truck() })
    and @weighings.sum_change(before.weighings, _ => 1)
      == @lane.weighing_count - before.lane.weighing_count
    and @recordings.has_same_origin(before.recordings)
    and @outcomes.has_same_origin(before.outcomes)
    and @actions.has_same_origin(before.actions)
    and (every key: (WeighingNumber, Int) {
      if before.actions.row(key) is some(row) { @actions.row(key) == row }
    })
    and every number: WeighingNumber {
      (if before.weighings.row(number) is some(row) { @weighings.row(number) == row })
        and (if before.recordings.row(number) is some(row) { @recordings.row(number) == row })
        and (if before.outcomes.row(number) is some(row) { @outcomes.row(number) == row })
    }
}

// All that the passing of time may do to trucks. Each weighing is of its own truck and by that
// policy, no truck appears or is lost, and the yard only gains those that are diverted as they're
// weighed.
spec fn State.has_handled_trucks_since(self, before: State, policy: Policy) -> Bool {
  @has_judged_since(before, policy)
    and @has_weighed_own_trucks_since(before)
    and @has_no_new_truck_since(before)
    and @has_lost_no_truck_since(before)
    and @has_only_parked_since(before)
    and @has_auto_diverted_since(before)
}

// ## Weighings

// Each new weighing is that policy's verdict on the signals that are saved with it, and its basis
// is saved too.
pub spec fn State.has_judged_since(self, before: State, policy: Policy) -> Bool {
  every number: WeighingNumber {
    if before.weighings.row(number) is none and @weighings.row(number) is some(entry) {
      @recordings.row(number) is some(recording)
        and entry.weighing.verdict
          == judge(measure(recording.signals), entry.weighing.declaration, policy)
        and recording.basis == policy.basis_of(entry.weighing.verdict)
    }
  }
}

// Each new weighing is of the truck that had its id, and is saved with that truck's signals.
spec fn State.has_weighed_own_trucks_since(self, before: State) -> Bool {
  every number: WeighingNumber {
    if before.weighings.row(number) is none and @weighings.row(number) is some(entry) {
      @recordings.row(number) is some(recording) and any visit: Visit {
        before.holds(visit)
          and entry.weighing.is_of(visit)
          and recording.signals == visit.truck.cross()
      }
    }
  }
}

// ## Trucks

// No truck has appeared or changed.
spec fn State.has_no_new_truck_since(self, before: State) -> Bool {
  every visit: Visit {
    if @holds(visit) { before.holds(visit) }
  }
}

// Every truck that was here still is, as it was, unless it has driven out.
spec fn State.has_lost_no_truck_since(self, before: State) -> Bool {
  every visit: Visit {
    if before.holds(visit) { @holds(visit) or @has_driven_out(visit.id) }
  }
}

// No truck that was gone is back, or has been given its first weighing.
pub spec fn State.has_kept_gone_since(self, before: State) -> Bool {
  every id: TruckId {
    if before.is_gone(id) { @is_gone(id) and @has_weighed(id) == before.has_weighed(id) }
  }
}

// The trucks that have left the queue since, or the line of recalled ones, were those at its front.
// None has left the queue ahead of a recalled one.
spec fn State.has_kept_turns_since(self, before: State) -> Bool {
  (every id: TruckId {
    @queue.row(id) == before.queue.row(id) or @is_past_queued(id)
  })
    and every turn: Int {
      @recalled.row(turn) == before.recalled.row(turn) or @is_past_recalled(turn)
    }
}

// ## The barrier

// No order has been given. Each truck that has left the lane passed, or went by an order that
// stood.
spec fn State.has_obeyed_since(self, before: State) -> Bool {
  @lane.mode == before.lane.mode
    and @is_auto_diverting == before.is_auto_diverting
    and every number: WeighingNumber {
      (if @lane.stage.is_released(number) { before.lane.stage.is_released(number) })
        and if before.outcomes.row(number) is none and @outcomes.row(number) is some(outcome) {
          match outcome {
            :passed => @lane.mode is not :closed
            :released => @lane.mode is not :closed and before.lane.stage.is_released(number)
            :waved => @lane.mode is :open
            :reweighed => false
            :diverted => before.weighings.row(number) is none and @calls_for_diverting(number)
          }
        }
    }
}

// A truck that was waiting has driven out or is still there. If it was free to go, and the barrier
// has had time to rise, it has gone.
pub spec fn State.has_let_go_since(self, before: State, time: Duration) -> Bool {
  :waiting(waiting) = before.lane.stage else return true
  is_free = before.lane.mode is not :closed
    and (waiting.weighing.verdict.is_pass() or waiting.is_released or before.lane.mode is :open)
  @has_opened_for(waiting.weighing.number)
    or (@lane.stage == before.lane.stage and not (is_free and time >= 3s))
}

// ## The yard

// The yard has only gained trucks that were weighed since, and has each of those that was diverted.
spec fn State.has_only_parked_since(self, before: State) -> Bool {
  @yard.size() >= before.yard.size() and every number: WeighingNumber {
    if before.weighings.row(number) is not none {
      @yard.row(number) == before.yard.row(number)
    } else {
      if @outcomes.row(number) == :diverted { @yard.row(number)?.correction_count == 0 }
    }
  }
}

// Whether the standing orders are for a truck with that weighing to be parked, if there's room.
pub spec fn State.calls_for_diverting(self, number: WeighingNumber) -> Bool {
  @is_auto_diverting
    and @lane.mode is not :open
    and @weighings.row(number) is some(entry)
    and not entry.weighing.verdict.is_pass()
}

// Each new weighing that those orders are for has been diverted, unless the yard is full.
pub spec fn State.has_auto_diverted_since(self, before: State) -> Bool {
  every number: WeighingNumber {
    if before.weighings.row(number) is none and @calls_for_diverting(number) {
      @yard.row(number) is not none or @yard.size() >= 100
    }
  }
}
