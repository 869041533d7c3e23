// What a command that's accepted does to the State, as `run` claims it. Nothing here runs.
part of commands

// ## Verdicts

spec fn tolerance_is_as_set(before: State, command: Command, after: State) -> Bool {
  after.tolerance == if command is :set_tolerance(weight) { weight } else { before.tolerance }
}

spec fn classes_are_as_set(before: State, command: Command, after: State) -> Bool {
  every name: Name {
    after.class(name) == match command {
      :put_class(class) if class.name == name => some(class)
      :remove_class(removed) if removed == name => none
      else => before.class(name)
    }
  }
}

// A class forgets a group's limit only if it was already saved that way.
spec fn no_new_class_forgets_a_group(before: State, after: State) -> Bool {
  every name: Name {
    if after.class(name) is some(class) and class.forgets_a_group() { before.class(name) == class }
  }
}

// ## Trucks

// A truck is the one that a caller sent, and changes only as an order for it says.
spec fn trucks_change_only_by_order(before: State, command: Command, after: State) -> Bool {
  every visit: Visit {
    if after.holds(visit) and not before.holds(visit) {
      match command {
        :enqueue(truck) =>
          visit.truck == truck and visit.reweigh_of is none and not before.has_issued(visit.id)
        :reweigh(number) =>
          before.lane.stage is :waiting(waiting) and visit.is_reweigh_of(waiting.visit, number)
        :yard_order(number, order) =>
          before.yard.row(number) is some(stay) and order.transforms(stay.visit, visit, number)
        else => false
      }
    }
  }
}

// A truck goes only by the barrier or TURNBACK.
spec fn no_truck_is_lost(before: State, command: Command, after: State) -> Bool {
  every visit: Visit {
    if before.holds(visit) {
      after.holds_id(visit.id)
        or after.has_driven_out(visit.id)
        or (command is :yard_order(number, :turnback) and before.yard.row(number)?.visit == visit)
        or command == :withdraw(visit.id)
    }
  }
}

// A new truck's id is one that wasn't issued, so with this no id is given twice.
spec fn ids_stay_issued(before: State, after: State) -> Bool {
  every id: TruckId {
    if before.has_issued(id) { after.has_issued(id) }
  }
}

// ## The queue

// The truck is then nowhere, and has no weighing.
spec fn withdrawal_is_carried_out(command: Command, after: State) -> Bool {
  if command is :withdraw(id) { after.is_gone(id) and not after.has_weighed(id) }
}

// One that isn't withdrawn stays queued until all that go before it have had their turns.
spec fn queued_trucks_keep_their_turns(before: State, command: Command, after: State) -> Bool {
  every id: TruckId {
    if before.queue.row(id) is some(truck) and command != :withdraw(id) {
      after.queue.row(id) == truck or after.is_past_queued(id)
    }
  }
}

spec fn recalled_trucks_keep_their_turns(before: State, after: State) -> Bool {
  every turn: Int {
    if before.recalled.row(turn) is some(visit) {
      after.recalled.row(turn) == visit or after.is_past_recalled(turn)
    }
  }
}

// ## The barrier

spec fn mode_is_as_set(before: State, command: Command, after: State) -> Bool {
  after.lane.mode == if command is :set_mode(mode) { mode } else { before.lane.mode }
}

spec fn releases_come_only_by_order(before: State, command: Command, after: State) -> Bool {
  every number: WeighingNumber {
    if after.lane.stage.is_released(number) {
      before.lane.stage.is_released(number) or command == :release(number)
    }
  }
}

// A release counts only once it has been saved, and so could be seen.
spec fn outcomes_follow_orders(before: State, command: Command, after: State) -> Bool {
  every number: WeighingNumber {
    if before.outcomes.row(number) is none and after.outcomes.row(number) is some(outcome) {
      match outcome {
        :passed => after.lane.mode is not :closed
        :released => after.lane.mode is not :closed and before.lane.stage.is_released(number)
        :waved => after.lane.mode is :open
        :reweighed => command == :reweigh(number)
        :diverted => command == :divert(number)
          or (before.weighings.row(number) is none and after.calls_for_diverting(number))
      }
    }
  }
}

// For ADVANCE, that means that a truck that may go does go.
spec fn lane_order_is_carried_out(before: State, command: Command, after: State) -> Bool {
  match command {
    :reweigh(number) => after.outcomes.row(number) == :reweighed
    :divert(number) =>
      after.outcomes.row(number) == :diverted and after.yard.row(number)?.correction_count == 0
    :release(number) => after.lane.stage.is_released(number)
    :advance(time) => after.has_let_go_since(before, time)
    else => true
  }
}

// ## The yard

spec fn auto_divert_is_as_set(before: State, command: Command, after: State) -> Bool {
  after.is_auto_diverting
    == if command is :set_auto_divert(is_on) { is_on } else { before.is_auto_diverting }
}

// Once a weighing has been made, only an order that names it can start, change or end its stay.
spec fn stays_change_only_by_order(before: State, command: Command, after: State) -> Bool {
  every number: WeighingNumber {
    if before.weighings.row(number) is not none
        and after.yard.row(number) != before.yard.row(number) {
      (command == :divert(number) and before.outcomes.row(number) is none)
        or (command is :yard_order(named, _) and named == number)
    }
  }
}

// Each order for the yard is saved as an action, and nothing else is.
spec fn just_yard_orders_are_listed(
  before: State,
  command: Command,
  after: State,
  now: Moment,
) -> Bool {
  every key: (WeighingNumber, Int) {
    if command is :yard_order(number, order)
        and before.yard.row(number) is some(stay)
        and key == (number, stay.correction_count) {
      after.actions.row(key) == Action { taken: now, order }
    } else {
      after.actions.row(key) == before.actions.row(key)
    }
  }
}

spec fn yard_order_is_carried_out(before: State, command: Command, after: State) -> Bool {
  if command is :yard_order(number, order) {
    before.yard.row(number) is some(stay) and match order {
      :amend(_) | :reload(_) => after.yard.row(number) is some(corrected)
        and order.transforms(stay.visit, corrected.visit, number)
        and corrected.correction_count == stay.correction_count + 1
      :recall => after.yard.row(number) is none
      :turnback => not after.holds_id(stay.visit.id)
    }
  }
}
