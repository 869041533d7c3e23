// Where each truck is, in the terms that claims use. Nothing here runs.
part of state

// Whether that truck is queued, recalled, in the lane or parked, just as it's given.
pub spec fn State.holds(self, visit: Visit) -> Bool {
  (@queue.row(visit.id) == visit.truck and visit.reweigh_of is none)
    or (any turn: Int { @recalled.row(turn) == visit })
    or @lane.stage.visit() == visit
    or any number: WeighingNumber { @yard.row(number)?.visit == visit }
}

// Whether that id has been given to a truck, which may since have gone.
pub spec fn State.has_issued(self, id: TruckId) -> Bool { Int(id) <= @truck_count }

// No truck is in two places, is back after driving out, or has an id that's yet to be issued.
pub spec fn State.has_each_truck_once(self) -> Bool {
  (every id: TruckId {
    if @queue.row(id) is not none { @has_issued(id) }
  })
    and (if @lane.stage.visit() is some(visit) { @has_left_queue(visit.id) })
    and (every turn: Int {
      if @recalled.row(turn) is some(visit) { @has_left_lane(visit.id) }
    })
    and (every number: WeighingNumber {
      if @yard.row(number) is some(stay) { @has_left_lane(stay.visit.id) }
    })
    and (every first: Int, second: Int {
      if @recalled.row(first) is some(a) and @recalled.row(second) is some(b) and a.id == b.id {
        first == second
      }
    })
    and (every first: WeighingNumber, second: WeighingNumber {
      if @yard.row(first) is some(a) and @yard.row(second) is some(b) and a.visit.id == b.visit.id {
        first == second
      }
    })
    and (every turn: Int, number: WeighingNumber {
      if @recalled.row(turn) is some(visit) and @yard.row(number) is some(stay) {
        visit.id != stay.visit.id
      }
    })
    and @knows_who_was_weighed()
    and every number: WeighingNumber {
      if @outcomes.row(number) is some(:passed | :released | :waved)
          and @weighings.row(number) is some(entry) {
        @is_gone_or_leaving(entry.weighing.truck)
      }
    }
}

// A truck that has a weighing is never taken for a new one, and one that's sent round has the
// weighing that it names.
spec fn State.knows_who_was_weighed(self) -> Bool {
  (every number: WeighingNumber {
    if @weighings.row(number) is some(entry) {
      @has_left_queue(entry.weighing.truck)
        and not @lane.stage.is_first_crossing(entry.weighing.truck)
    }
  })
    and (if @lane.stage.visit() is some(visit) and visit.reweigh_of is some(number) {
      @weighings.row(number)?.weighing.truck == visit.id
    })
    and every turn: Int {
      if @recalled.row(turn) is some(visit) {
        visit.reweigh_of is some(number) and @weighings.row(number)?.weighing.truck == visit.id
      }
    }
}

spec fn State.is_gone_or_leaving(self, id: TruckId) -> Bool {
  @has_left_queue(id)
    and (@lane.stage is :leaving(_) or @lane.stage.visit()?.id != id)
    and (every turn: Int { @recalled.row(turn)?.id != id })
    and every number: WeighingNumber { @yard.row(number)?.visit.id != id }
}

spec fn State.has_left_queue(self, id: TruckId) -> Bool {
  @has_issued(id) and @queue.row(id) is none
}

spec fn State.has_left_lane(self, id: TruckId) -> Bool {
  @has_left_queue(id) and @lane.stage.visit()?.id != id
}

// No truck has appeared or changed.
spec fn State.has_no_new_truck_since(self, before: State) -> Bool {
  every visit: Visit {
    if @holds(visit) { before.holds(visit) }
  }
}

// Every truck that was here still is, as it was, unless it has driven out.
spec fn State.has_lost_no_truck_since(self, before: State) -> Bool {
  every visit: Visit {
    if before.holds(visit) { @holds(visit) or @has_driven_out(visit.id) }
  }
}

// The trucks that have left the queue since, or the line of recalled ones, were those at its front.
// None has left the queue ahead of a recalled one.
spec fn State.has_kept_turns_since(self, before: State) -> Bool {
  (every id: TruckId {
    @queue.row(id) == before.queue.row(id) or @is_past_queued(id)
  })
    and every turn: Int {
      @recalled.row(turn) == before.recalled.row(turn) or @is_past_recalled(turn)
    }
}

// Neither that truck nor any that goes before it is still queued or recalled.
pub spec fn State.is_past_queued(self, id: TruckId) -> Bool {
  opaque

  (every earlier: TruckId {
    if Int(earlier) <= Int(id) { @queue.row(earlier) is none }
  }) and every turn: Int { @recalled.row(turn) is none }
}

pub spec fn State.is_past_recalled(self, turn: Int) -> Bool {
  opaque

  every earlier: Int {
    if earlier <= turn { @recalled.row(earlier) is none }
  }
}

// Whether the barrier has opened for that truck.
pub spec fn State.has_driven_out(self, id: TruckId) -> Bool {
  any number: WeighingNumber {
    @weighings.row(number)?.weighing.truck == id
      and @outcomes.row(number) is some(:passed | :released | :waved)
  }
}

pub spec fn State.holds_id(self, id: TruckId) -> Bool {
  any visit: Visit { visit.id == id and @holds(visit) }
}

pub spec fn State.is_gone(self, id: TruckId) -> Bool { @has_issued(id) and not @holds_id(id) }

pub spec fn State.has_weighed(self, id: TruckId) -> Bool {
  any number: WeighingNumber { @weighings.row(number)?.weighing.truck == id }
}

// No truck that was gone is back, or has been given its first weighing.
pub spec fn State.has_kept_gone_since(self, before: State) -> Bool {
  every id: TruckId {
    if before.is_gone(id) { @is_gone(id) and @has_weighed(id) == before.has_weighed(id) }
  }
}

// The yard has only gained trucks that were weighed since, and has each of those that was diverted.
spec fn State.has_only_parked_since(self, before: State) -> Bool {
  @yard.size() >= before.yard.size() and every number: WeighingNumber {
    if before.weighings.row(number) is not none {
      @yard.row(number) == before.yard.row(number)
    } else {
      if @outcomes.row(number) == :diverted { @yard.row(number)?.correction_count == 0 }
    }
  }
}
