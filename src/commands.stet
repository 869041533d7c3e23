// The requests that write. Each edits a draft of the State, which is dropped if it's rejected.
import server/rules
import ./lane { Visit }
import ./protocol { Command }
import ./state { database, State }
import ./units { Name, TruckId, WeighingNumber }
import ./yard { Action }

// Returns the reply, once the change is on disk. package.stet keeps other modules from making a
// change, so the claims on `run` cover them all.
pub fn apply(command: Command) -> Text {
  database.change(rules.no_caller(), (state, tx) => run(edit state, command, tx.now))
}

fn run(edit state: State, command: Command, now: Moment) -> Text {
  claim if succeeds { state.follows_from(old state) }

  // That includes this, but the proof of `State.rules` doesn't always find it there.
  claim if succeeds {
    state.weighings.sum_change(old state.weighings, _ => 1)
      == state.lane.weighing_count - old state.lane.weighing_count
  }

  // Trucks are judged by the classes and the tolerance that callers gave.
  claim if succeeds {
    state.tolerance == if command is :set_tolerance(weight) { weight } else { old state.tolerance }
  }

  claim if succeeds {
    every name: Name {
      state.class(name) == match command {
        :put_class(class) if class.name == name => some(class)
        :remove_class(removed) if removed == name => none
        else => (old state).class(name)
      }
    }
  }

  claim if succeeds and (old state).matches_records() {
    state.has_judged_since(old state, state.policy())
  }

  // A class forgets a group's limit only if it was already saved that way.
  claim if succeeds {
    every name: Name {
      if state.class(name) is some(class) and class.forgets_a_group() {
        (old state).class(name) == class
      }
    }
  }

  // A truck is the one that a caller sent, and changes only as an order for it says.
  claim if succeeds and (old state).matches_records() {
    every visit: Visit {
      if state.holds(visit) and not (old state).holds(visit) {
        match command {
          :enqueue(truck) => visit.truck == truck
            and visit.reweigh_of is none
            and not (old state).has_issued(visit.id)
          :reweigh(number) =>
            old state.lane.stage is :waiting(waiting) and visit.is_reweigh_of(waiting.visit, number)
          :yard_order(number, order) => (old state.yard).row(number) is some(stay)
            and order.transforms(stay.visit, visit, number)
          else => false
        }
      }
    }
  }

  // A truck goes only by the barrier or TURNBACK.
  claim if succeeds and (old state).matches_records() {
    every visit: Visit {
      if (old state).holds(visit) {
        state.holds_id(visit.id)
          or state.has_driven_out(visit.id)
          or (command is :yard_order(number, :turnback)
            and (old state.yard).row(number)?.visit == visit)
          or command == :withdraw(visit.id)
      }
    }
  }

  // Once a weighing has been made, only an order that names it can start, change or end its stay.
  claim if succeeds and (old state).matches_records() {
    every number: WeighingNumber {
      if (old state.weighings).row(number) is not none
          and state.yard.row(number) != (old state.yard).row(number) {
        (command == :divert(number) and (old state.outcomes).row(number) is none)
          or (command is :yard_order(named, _) and named == number)
      }
    }
  }

  // Each order for the yard is listed, and nothing else is.
  claim if succeeds {
    every key: (WeighingNumber, Int) {
      if command is :yard_order(number, order)
          and (old state.yard).row(number) is some(stay)
          and key == (number, stay.correction_count) {
        state.actions.row(key) == Action { taken: now, order }
      } else {
        state.actions.row(key) == (old state.actions).row(key)
      }
    }
  }

  // And it's carried out. A truck that's turned back is nowhere, and its id is never issued again.
  claim if succeeds and (old state).matches_records() and (old state).tracks_every_truck() {
    if command is :yard_order(number, order) {
      (old state.yard).row(number) is some(stay) and match order {
        :amend(_) | :reload(_) => state.yard.row(number) is some(after)
          and order.transforms(stay.visit, after.visit, number)
          and after.correction_count == stay.correction_count + 1
        :recall => state.yard.row(number) is none
        :turnback => not state.holds_id(stay.visit.id)
      }
    }
  }

  // One that's withdrawn is nowhere too, and has no weighing.
  claim if succeeds and (old state).matches_records() and (old state).tracks_every_truck() {
    if command is :withdraw(id) { state.is_gone(id) and not state.has_weighed(id) }
  }

  claim if succeeds {
    every id: TruckId {
      if (old state).has_issued(id) { state.has_issued(id) }
    }
  }

  // A truck that's gone stays gone, and one that had no weighing never gets one.
  claim if succeeds and (old state).matches_records() { state.has_kept_gone_since(old state) }

  // Any other truck keeps its turn, until all that go before it have had theirs.
  claim if succeeds {
    every id: TruckId {
      if (old state.queue).row(id) is some(truck) and command != :withdraw(id) {
        state.queue.row(id) == truck or state.is_past_queued(id)
      }
    }
  }

  claim if succeeds {
    every turn: Int {
      if (old state.recalled).row(turn) is some(visit) {
        state.recalled.row(turn) == visit or state.is_past_recalled(turn)
      }
    }
  }

  // The barrier's orders are the ones that callers gave.
  claim if succeeds {
    state.lane.mode == if command is :set_mode(mode) { mode } else { old state.lane.mode }
  }

  claim if succeeds {
    every number: WeighingNumber {
      if state.lane.stage.is_released(number) {
        (old state.lane.stage).is_released(number) or command == :release(number)
      }
    }
  }

  // A truck's outcome is the one that those orders call for. A release counts only once it has been
  // saved, and so could be seen.
  claim if succeeds {
    every number: WeighingNumber {
      if (old state.outcomes).row(number) is none and state.outcomes.row(number) is some(outcome) {
        match outcome {
          :passed => state.lane.mode is not :closed
          :released => state.lane.mode is not :closed and (old state.lane.stage).is_released(number)
          :waved => state.lane.mode is :open
          :reweighed => command == :reweigh(number)
          :diverted => command == :divert(number)
            or ((old state.weighings).row(number) is none and state.calls_for_diverting(number))
        }
      }
    }
  }

  // AUTODIVERT is as callers set it, and parks every truck that it's for while there's room.
  claim if succeeds {
    state.is_auto_diverting
      == if command is :set_auto_divert(is_on) { is_on } else { old state.is_auto_diverting }
  }

  claim if succeeds and (old state).matches_records() { state.has_auto_diverted_since(old state) }

  // An order that's accepted is carried out, and a truck that may go does go.
  claim if succeeds and (old state).matches_records() {
    match command {
      :reweigh(number) => state.outcomes.row(number) == :reweighed
      :divert(number) =>
        state.outcomes.row(number) == :diverted and state.yard.row(number)?.correction_count == 0
      :release(number) => state.lane.stage.is_released(number)
      :advance(time) => state.has_let_go_since(old state, time)
      else => true
    }
  }

  var reply = "OK"
  match command {
    :put_class(class) => state.put_class(class)
    :remove_class(name) => state.remove_class(name)
    :set_tolerance(weight) => state.tolerance = weight
    :enqueue(truck) => reply.add(" {state.enqueue(truck)}")
    :withdraw(id) => state.withdraw(id)
    :advance(time) => state.advance(time, now)
    :reweigh(number) => state.reweigh(number)
    :release(number) => state.release(number)
    :divert(number) => state.divert(number)
    :set_mode(mode) => state.set_mode(mode)
    :set_auto_divert(is_on) => state.is_auto_diverting = is_on
    :yard_order(number, order) => state.give_yard_order(number, order, now)
  }

  prove state.follows_from(old state)
  prove if (old state).matches_records() { state.has_kept_gone_since(old state) }

  // A truck that's now free to move sets off at once, but STATUS has to show a release first.
  if command is not :release(_) { state.advance(0s, now) }
  reply
}
