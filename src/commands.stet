// The requests that write. Each edits a draft of the State, which is dropped if it's rejected.
part terms/commands

import server/rules
import ./lane { Visit }
import ./protocol { Command }
import ./state { database, State }
import ./units { Name, TruckId, WeighingNumber }
import ./yard { Action }

// Returns the reply, once the change is on disk. package.stet keeps other modules from making a
// change, so the claims on `run` cover them all.
pub fn apply(command: Command) -> Text {
  database.change(rules.no_caller(), (state, tx) => run(edit state, command, tx.now))
}

fn run(edit state: State, command: Command, now: Moment) -> Text {
  spec matched_records = (old state).matches_records()
  spec tracked_trucks = (old state).tracks_every_truck()

  // Every change keeps the rules of the saved data.
  claim if succeeds { state.follows_from(old state) }

  // This repeats a part of `follows_from`. Without it, the proof that every weighing is recorded,
  // in `State.rules`, doesn't find that part.
  claim if succeeds {
    state.weighings.sum_change(old state.weighings, _ => 1)
      == state.lane.weighing_count - old state.lane.weighing_count
  }

  // Verdicts: trucks are judged by the classes and the tolerance that callers gave.
  claim if succeeds { tolerance_is_as_set(old state, command, state) }
  claim if succeeds { classes_are_as_set(old state, command, state) }
  claim if succeeds { no_new_class_forgets_a_group(old state, state) }
  claim if succeeds and matched_records { state.has_judged_since(old state, state.policy()) }

  // Trucks: each is the one that a caller sent, until it goes for good.
  claim if succeeds and matched_records { trucks_change_only_by_order(old state, command, state) }
  claim if succeeds and matched_records { no_truck_is_lost(old state, command, state) }
  claim if succeeds and matched_records { state.has_kept_gone_since(old state) }
  claim if succeeds { ids_stay_issued(old state, state) }

  // The queue: a truck that's withdrawn is gone, and every other keeps its turn.
  claim if succeeds and matched_records and tracked_trucks {
    withdrawal_is_carried_out(command, state)
  }

  claim if succeeds { queued_trucks_keep_their_turns(old state, command, state) }
  claim if succeeds { recalled_trucks_keep_their_turns(old state, state) }

  // The barrier: it goes by the orders that callers gave.
  claim if succeeds { mode_is_as_set(old state, command, state) }
  claim if succeeds { releases_come_only_by_order(old state, command, state) }
  claim if succeeds { outcomes_follow_orders(old state, command, state) }
  claim if succeeds and matched_records { lane_order_is_carried_out(old state, command, state) }

  // The yard: trucks are parked as callers ordered, and what's done to them there is listed.
  claim if succeeds { auto_divert_is_as_set(old state, command, state) }
  claim if succeeds and matched_records { state.has_auto_diverted_since(old state) }
  claim if succeeds and matched_records { stays_change_only_by_order(old state, command, state) }
  claim if succeeds { just_yard_orders_are_listed(old state, command, state, now) }
  claim if succeeds and matched_records and tracked_trucks {
    yard_order_is_carried_out(old state, command, state)
  }

  var reply = "OK"
  match command {
    :put_class(class) => state.put_class(class)
    :remove_class(name) => state.remove_class(name)
    :set_tolerance(weight) => state.tolerance = weight
    :enqueue(truck) => reply.add(" {state.enqueue(truck)}")
    :withdraw(id) => state.withdraw(id)
    :advance(time) => state.advance(time, now)
    :reweigh(number) => state.reweigh(number)
    :release(number) => state.release(number)
    :divert(number) => state.divert(number)
    :set_mode(mode) => state.set_mode(mode)
    :set_auto_divert(is_on) => state.is_auto_diverting = is_on
    :yard_order(number, order) => state.give_yard_order(number, order, now)
  }

  // This splits the proof in two. Across both the command and the advance, its search runs out.
  prove state.follows_from(old state)

  // A truck that's now free to move sets off at once, but STATUS has to show a release first.
  if command is not :release(_) { state.advance(0s, now) }
  reply
}
