// The stored data, and the rules that every change to it has to follow. The terms that its claims
// use are in terms/.
part terms/changes, terms/invariants, terms/places

import server/saved_state
import server/store
import ./classes { Class }
import ./lane { Lane, Mode, Outcome, Visit, Weighing }
import ./rejection { Rejection }
import ./scale { measure }
import ./sensors { Signal }
import ./trucks { Truck }
import ./units { Kilograms, Name, TruckId, WeighingNumber }
import ./verdicts { Basis, judge, Policy }
import ./yard { Action, Order, Stay }

const max_classes = 200
const max_queued = 1_000
const max_parked = 100

pub data Entry { taken: Moment, weighing: Weighing }

// What a weighing was worked out from. It can be long, so a poll doesn't read it.
pub data Recording {
  signals: List<Signal>,
  basis: Basis?,  // Earlier builds didn't save one.
}

// The lane is saved along with its records, so a restart finds each truck where it was.
pub type State {
  classes: store.Table<Name, Class> = store.Table(max_rows: max_classes),
  pub tolerance: Kilograms = 200,
  pub is_auto_diverting: Bool = false,
  truck_count: Int = 0,
  pub readonly queue: store.Table<TruckId, Truck> = store.Table(max_rows: max_queued),
  pub readonly lane: Lane = Lane(),
  pub readonly weighings: store.Table<WeighingNumber, Entry, store.OnDisk> = store.Table(),
  pub readonly recordings: store.Table<WeighingNumber, Recording, store.OnDisk> = store.Table(),
  pub readonly outcomes: store.Table<WeighingNumber, Outcome, store.OnDisk> = store.Table(),

  // Each truck is under the weighing after which it was parked.
  pub readonly yard: store.Table<WeighingNumber, Stay> = store.Table(max_rows: max_parked),

  // Trucks on their way back to the lane, in the order of their recall.
  recall_count: Int = 0,
  pub readonly recalled: store.Table<Int, Visit> = store.Table(),

  // Each is under its stay's weighing, and the index that `Stay.next_action_index` gave it.
  pub readonly actions: store.Table<(WeighingNumber, Int), Action, store.OnDisk> = store.Table(),
}

pub State is store.Tables

pub const database = saved_state.Database<State>.new()

pub fn State.new() -> State { State {} }

pub State is saved_state.Stored {
  // This runs after every change, and nothing is saved if a rule is broken.
  fn rules(before: State, after: State, edit tx: saved_state.Tx) {
    records_are_fixed = after.weighings.all_old_rows(before.weighings, _ => false)
      and after.recordings.all_old_rows(before.recordings, _ => false)
      and after.outcomes.all_old_rows(before.outcomes, _ => false)
      and after.actions.all_old_rows(before.actions, _ => false)
    kept_fixed =
      tx.keeps_rule("a weighing's records are never changed or removed", records_are_fixed)
    proved require kept_fixed

    added = after.weighings.total_change(before.weighings, _ => 1)
    taken = after.lane.weighing_count - before.lane.weighing_count
    kept_recorded = tx.keeps_rule("every weighing is recorded", added == taken)
    proved require kept_recorded

    // These are proved of every change, and never run.
    if not tx.skips_proof {
      proved require if before.has_valid_classes() { after.has_valid_classes() }
      proved require if before.matches_records() { after.matches_records() }
      proved require if before.matches_records() and before.tracks_every_truck() {
        after.tracks_every_truck()
      }
    }
  }
}

// ## Classes

// They're in the order of their names.
pub fn State.all_classes(self) -> List<Class> { @classes.all().values() }

pub fn State.policy(self) -> Policy {
  claim result.tolerance == @tolerance
  claim every class in result.classes {
    any name: Name { @classes.row(name) == class }
  }

  claim every name: Name {
    if @classes.row(name) is some(class) { result.classes.has(class) }
  }

  claim if @has_valid_classes() { result.has_no_overlap() }

  Policy { classes: @all_classes(), tolerance: @tolerance }
}

// Adds a class, or replaces the one that has its name.
pub fn State.put_class(edit self, class: Class) {
  claim identical(self, State { ..old self, classes: @classes })
  claim if old @has_valid_classes() { @has_valid_classes() }
  claim if succeeds {
    @classes.row(class.name) == class and not class.forgets_a_group()
  }

  // It's refused only if it forgets a group, there's no room, or another class overlaps it.
  claim if fails {
    class.forgets_a_group()
      or old @classes.size() >= 200
      or any other in old @all_classes() { other.name != class.name and other.overlaps(class) }
  }

  // This isn't a rule of the type, since a class that's already saved may break it.
  if class.forgotten_limit() is some(limit) { fail Rejection.bad(limit.name) }

  for other in @all_classes() {
    if other.name != class.name and other.overlaps(class) { fail Rejection.overlap(other.name) }
  }

  if @classes.size() >= max_classes and not @classes.has(class.name) { fail Rejection.full }
  @classes.put(class.name, class)
}

pub fn State.remove_class(edit self, name: Name) {
  if not @classes.has(name) { fail Rejection.missing }
  @classes.remove(name)
}

// ## The lane

pub fn State.enqueue(edit self, truck: Truck) -> TruckId {
  claim if succeeds { @queue.row(result) == truck }

  if @queue.size() >= max_queued { fail Rejection.full }
  @truck_count += 1
  id = TruckId(@truck_count)
  @queue.insert(id, truck)
  id
}

// Plays the lane for that long, and records what happens. `now` is the date for the records.
pub fn State.advance(edit self, time: Duration, now: Moment) {
  claim @follows_from(old self) and @has_obeyed_since(old self)
  claim if (old self).matches_records() { @has_handled_trucks_since(old self, @policy()) }

  claim @has_let_go_since(old self, time)
  claim @has_kept_turns_since(old self)
  claim if (old self).matches_records() { @has_kept_gone_since(old self) }

  policy = @policy()
  var time_left = time
  spec start = self
  loop {
    invariant @follows_from(start) and @has_obeyed_since(start)
    invariant if start.matches_records() { @has_handled_trucks_since(start, policy) }

    invariant (time_left == time and identical(@lane, start.lane)) or @has_let_go_since(start, time)
    invariant @has_kept_turns_since(start)

    if @lane.stage is :empty { @admit_next() }
    if not @step(edit time_left, policy, now) { return }
  }
}

// Plays the lane up to its next event, and records that. Returns false if the time ran out first.
fn State.step(edit self, edit time_left: Duration, policy: Policy, now: Moment) -> Bool {
  claim @follows_from(old self) and @has_obeyed_since(old self)
  claim if (old self).matches_records() { @has_handled_trucks_since(old self, policy) }

  claim @has_let_go_since(old self, old time_left)

  match @lane.step(edit time_left, policy) {
    :out_of_time => return false
    :moved_on => {}
    :weighed(weighing, signals) => {
      @weighings.insert(weighing.number, Entry { taken: now, weighing })
      basis = policy.basis_of(weighing.verdict)
      @recordings.insert(weighing.number, Recording { signals, basis })
      if @should_divert(weighing) {
        @divert(weighing.number) catch _ { panic("the truck is waiting, and there's room") }
      }
    }
    :let_out(number, outcome) => @outcomes.insert(number, outcome)
  }

  true
}

// This is asked only as the truck clears the loop, so one that's left waiting stays there.
fn State.should_divert(self, weighing: Weighing) -> Bool {
  @is_auto_diverting
    and not weighing.verdict.is_pass()
    and @lane.mode is not :open
    and @has_room_to_park()
}

fn State.admit_next(edit self) {
  claim @follows_from(old self) and @has_obeyed_since(old self)
  claim if (old self).matches_records() {
    @has_no_new_truck_since(old self) and @has_lost_no_truck_since(old self)
  }

  claim @has_kept_turns_since(old self)

  if @recalled.all().limit(1).to_list() is [(turn, visit)] {
    prove @recalled.row(turn) == visit
    @recalled.remove(turn)
    @lane.admit(visit)
  } else if @queue.all().limit(1).to_list() is [(id, truck)] {
    prove @queue.row(id) == truck
    @queue.remove(id)
    @lane.admit(Visit { id, truck })
  }
}

// ## An operator's orders

pub fn State.reweigh(edit self, number: WeighingNumber) {
  claim if succeeds {
    old @lane.stage is :waiting(waiting)
      and @lane.stage is :approaching(again)
      and again.is_reweigh_of(waiting.visit, number)
  }

  @lane.reweigh(number)
  @outcomes.insert(number, :reweighed)
}

pub fn State.divert(edit self, number: WeighingNumber) {
  claim if (old self).matches_records() {
    succeeds
      == (old @lane.stage is :waiting(waiting)
        and waiting.weighing.number == number
        and old @yard.size() < 100)
  }

  visit = @lane.divert(number)
  if not @has_room_to_park() { fail Rejection.full }
  @yard.insert(number, Stay { visit })
  @outcomes.insert(number, :diverted)
}

// The outcome is recorded when the truck drives out, since until then it can still be held.
pub fn State.release(edit self, number: WeighingNumber) { @lane.release(number) }

// The trucks that `withdraw` would take out, in the order of their ids.
pub fn State.unweighed(self) -> List<Visit> {
  claim if @matches_records() and @tracks_every_truck() {
    every visit: Visit {
      result.has(visit) == (@holds(visit) and not @has_weighed(visit.id))
    }
  }

  queued = @queue.all().to_list().map(((id, truck)) => Visit { id, truck })

  // One that's in the lane came from the front of the queue.
  if @lane.unweighed() is some(first) { [first] + queued } else { queued }
}

// Takes out a truck that hasn't had its first weighing. Nothing is recorded.
pub fn State.withdraw(edit self, id: TruckId) {
  claim if (old self).matches_records() and (old self).tracks_every_truck() {
    succeeds == ((old self).holds_id(id) and not (old self).has_weighed(id))
  }

  // Every other truck stays just where it was.
  claim identical(self, State { ..old self, queue: @queue, lane: @lane })
  claim identical(@lane, old @lane) or (old @lane.stage).visit()?.id == id
  claim every other: TruckId {
    if other != id { @queue.row(other) == (old @queue).row(other) }
  }

  prove if @queue.row(id) is some(truck) { @holds(Visit { id, truck }) }
  if @queue.has(id) {
    @queue.remove(id)
  } else if not @lane.withdraw(id) {
    fail if 1 <= Int(id) <= @truck_count { Rejection.gone } else { Rejection.missing }
  }
}

pub fn State.set_mode(edit self, mode: Mode) { @lane.set_mode(mode) }

// ## The yard

fn State.has_room_to_park(self) -> Bool { @yard.size() < max_parked }

// Carries out an order for the truck that's parked after that weighing, and records it.
pub fn State.give_yard_order(edit self, number: WeighingNumber, order: Order, now: Moment) {
  // A parked truck can always be recalled or turned back, and corrected until its stay is full.
  claim if (old self).matches_records() {
    succeeds
      == ((old @yard).row(number) is some(stay) and match order {
        :amend(_) => stay.correction_count < 100
        :reload(axles) => stay.correction_count < 100 and axles.size == stay.visit.truck.axles.size
        :recall | :turnback => true
      })
  }

  if not @weighings.has(number) { fail Rejection.missing }
  stay = @yard.get(number) else fail Rejection.gone
  @actions.insert((number, stay.next_action_index()), Action { taken: now, order })
  match order {
    :amend(declaration) => @yard.put(number, stay.amended(declaration))
    :reload(axles) => @yard.put(number, stay.reloaded(axles))
    :recall => {
      @yard.remove(number)
      @recall_count += 1
      @recalled.insert(@recall_count, stay.visit.for_reweigh(number))
    }
    :turnback => @yard.remove(number)
  }
}
