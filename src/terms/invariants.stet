// What's true of every saved state, in the terms that claims use. Nothing here runs.
part of state

pub proof fn new_state_is_valid() {
  claim State().has_valid_classes() and State().matches_records() and State().tracks_every_truck()
}

// ## Classes

pub spec fn State.class(self, name: Name) -> Class? { @classes.row(name) }

// Each class is saved under its name, and no vehicle could fit two of them.
spec fn State.has_valid_classes(self) -> Bool {
  (every name: Name {
    if @classes.row(name) is some(class) { class.name == name }
  })
    and every first: Name, second: Name {
      if first != second and @classes.row(first) is some(a) and @classes.row(second) is some(b) {
        not a.overlaps(b)
      }
    }
}

// ## Records

// The records are whole, and the lane and the yard agree with them.
pub spec fn State.matches_records(self) -> Bool {
  @has_valid_lane() and @has_valid_yard() and @has_whole_records()
}

// The lane is valid in itself, and a truck at the barrier goes by the weighing that's saved.
spec fn State.has_valid_lane(self) -> Bool {
  @lane.is_valid()
    and @lane.weighing_count >= 0
    and (if @lane.stage is :waiting(waiting) {
      @weighings.row(waiting.weighing.number)?.weighing == waiting.weighing
    })
    and if @lane.stage is :leaving(visit) { @has_let_out(visit) }
}

// The latest weighing is that truck's, and its outcome is one that opens the barrier.
spec fn State.has_let_out(self, visit: Visit) -> Bool {
  latest = WeighingNumber(@lane.weighing_count)
  @weighings.row(latest) is some(entry) and entry.weighing.is_of(visit) and @has_opened_for(latest)
}

// Each truck is parked after a weighing of its own, whose outcome is `diverted`.
spec fn State.has_valid_yard(self) -> Bool {
  every number: WeighingNumber {
    if @yard.row(number) is some(stay) {
      @weighings.row(number)?.weighing.truck == stay.visit.id and @outcomes.row(number) == :diverted
    }
  }
}

// They're numbered from 1 up to the lane's count, with no gaps.
spec fn State.has_whole_records(self) -> Bool {
  every number: WeighingNumber {
    if 1 <= Int(number) <= @lane.weighing_count {
      @is_recorded(number)
    } else {
      @weighings.row(number) is none
        and @recordings.row(number) is none
        and @outcomes.row(number) is none
    }
  }
}

// It's saved under its own number with its signals, and has an outcome once its truck has gone.
spec fn State.is_recorded(self, number: WeighingNumber) -> Bool {
  @weighings.row(number) is some(entry)
    and entry.weighing.number == number
    and @recordings.row(number) is not none
    and (@outcomes.row(number) is none)
      == (@lane.stage is :waiting(waiting) and waiting.weighing.number == number)
    and if @outcomes.row(number) == :passed { entry.weighing.verdict.is_pass() }
}

// ## Trucks

// There's one answer to where each truck is, and to whether it has been weighed.
pub spec fn State.tracks_every_truck(self) -> Bool {
  @has_each_truck_once() and @knows_who_was_weighed()
}

// No truck is in two places, is back after driving out, or has an id that's yet to be issued.
spec fn State.has_each_truck_once(self) -> Bool {
  (every id: TruckId {
    if @queue.row(id) is not none { @has_issued(id) }
  })
    and (if @lane.stage.visit() is some(visit) { @has_left_queue(visit.id) })
    and (every turn: Int {
      if @recalled.row(turn) is some(visit) { @has_left_lane(visit.id) }
    })
    and (every number: WeighingNumber {
      if @yard.row(number) is some(stay) { @has_left_lane(stay.visit.id) }
    })
    and (every first: Int, second: Int {
      if @recalled.row(first) is some(a) and @recalled.row(second) is some(b) and a.id == b.id {
        first == second
      }
    })
    and (every first: WeighingNumber, second: WeighingNumber {
      if @yard.row(first) is some(a) and @yard.row(second) is some(b) and a.visit.id == b.visit.id {
        first == second
      }
    })
    and (every turn: Int, number: WeighingNumber {
      if @recalled.row(turn) is some(visit) and @yard.row(number) is some(stay) {
        visit.id != stay.visit.id
      }
    })
    and every number: WeighingNumber {
      if @has_opened_for(number) and @weighings.row(number) is some(entry) {
        @is_gone_or_leaving(entry.weighing.truck)
      }
    }
}

// A truck that has a weighing is never taken for a new one, and one that's sent round has the
// weighing that it names.
spec fn State.knows_who_was_weighed(self) -> Bool {
  (every number: WeighingNumber {
    if @weighings.row(number) is some(entry) {
      @has_left_queue(entry.weighing.truck)
        and not @lane.stage.is_first_crossing(entry.weighing.truck)
    }
  })
    and (if @lane.stage.visit() is some(visit) and visit.reweigh_of is some(number) {
      @weighings.row(number)?.weighing.truck == visit.id
    })
    and every turn: Int {
      if @recalled.row(turn) is some(visit) {
        visit.reweigh_of is some(number) and @weighings.row(number)?.weighing.truck == visit.id
      }
    }
}
