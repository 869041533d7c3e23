// Where each truck is, in the terms that claims use. Nothing here runs.
part of state

// Whether that truck is queued, recalled, in the lane or parked, just as it's given.
pub spec fn State.holds(self, visit: Visit) -> Bool {
  (@queue.row(visit.id) == visit.truck and visit.reweigh_of is none)
    or (any turn: Int { @recalled.row(turn) == visit })
    or @lane.stage.visit() == visit
    or any number: WeighingNumber { @yard.row(number)?.visit == visit }
}

// Whether that id has been given to a truck, which may since have gone.
pub spec fn State.has_issued(self, id: TruckId) -> Bool { Int(id) <= @truck_count }

spec fn State.is_gone_or_leaving(self, id: TruckId) -> Bool {
  @has_left_queue(id)
    and (@lane.stage is :leaving(_) or @lane.stage.visit()?.id != id)
    and (every turn: Int { @recalled.row(turn)?.id != id })
    and every number: WeighingNumber { @yard.row(number)?.visit.id != id }
}

spec fn State.has_left_queue(self, id: TruckId) -> Bool {
  @has_issued(id) and @queue.row(id) is none
}

spec fn State.has_left_lane(self, id: TruckId) -> Bool {
  @has_left_queue(id) and @lane.stage.visit()?.id != id
}

// Neither that truck nor any that goes before it is still queued or recalled.
pub spec fn State.is_past_queued(self, id: TruckId) -> Bool {
  (every earlier: TruckId {
    if Int(earlier) <= Int(id) { @queue.row(earlier) is none }
  }) and every turn: Int { @recalled.row(turn) is none }
}

pub spec fn State.is_past_recalled(self, turn: Int) -> Bool {
  every earlier: Int {
    if earlier <= turn { @recalled.row(earlier) is none }
  }
}

// Whether that weighing's outcome is one by which its truck goes past the barrier.
spec fn State.has_opened_for(self, number: WeighingNumber) -> Bool {
  @outcomes.row(number) is some(:passed | :released | :waved)
}

// Whether the barrier has opened for that truck.
pub spec fn State.has_driven_out(self, id: TruckId) -> Bool {
  any number: WeighingNumber {
    @weighings.row(number)?.weighing.truck == id and @has_opened_for(number)
  }
}

pub spec fn State.holds_id(self, id: TruckId) -> Bool {
  any visit: Visit { visit.id == id and @holds(visit) }
}

pub spec fn State.is_gone(self, id: TruckId) -> Bool { @has_issued(id) and not @holds_id(id) }

pub spec fn State.has_weighed(self, id: TruckId) -> Bool {
  any number: WeighingNumber { @weighings.row(number)?.weighing.truck == id }
}
