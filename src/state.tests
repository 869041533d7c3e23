// These tests break each rule in `State.rules` on purpose, which the commands never do.
import ./samples { rigid }

// Returns whether the rules allow this edit, after one truck has been diverted and turned back.
fn is_allowed(make_edit: fn(edit State) fails Rejection) -> Bool {
  var before = State()
  weigh_one(edit before)
  before.divert(WeighingNumber(1))
  before.give_yard_order(WeighingNumber(1), :turnback, Moment.epoch())

  var after = copy before, tx = saved_state.fake_tx("", Moment.epoch())
  make_edit(edit after)
  saved_state.run_rules(before, after, edit tx)
  tx.broken_rule is none
}

fn weigh_one(edit state: State) {
  _ = state.enqueue(rigid())
  state.advance(1m, Moment.epoch())
}

test "a weighing's records can't be changed or removed" {
  first = WeighingNumber(1)
  expect not is_allowed(state => _ = state.weighings.update(first, entry => entry.taken += 1s))
  expect not is_allowed(state => state.recordings.remove(first))
  expect not is_allowed(state => _ = state.recordings.update(first, row => row.basis = none))
  expect not is_allowed(state => state.outcomes.put(first, :passed))
}

test "an action can't be changed or removed" {
  key = (WeighingNumber(1), 0)
  expect not is_allowed(state => state.actions.remove(key))
  expect not is_allowed(state => _ = state.actions.update(key, action => action.order = :recall))
}

test "a weighing can't go unrecorded" {
  expect is_allowed(state => weigh_one(edit state))
  expect not is_allowed(state => {
    weigh_one(edit state)
    state.weighings.remove(WeighingNumber(2))
  })
}

test "a full queue or class table refuses more" {
  var state = State()
  for _ in 0..max_queued { _ = state.enqueue(rigid()) }
  expect state.enqueue(rigid()) fails Rejection.full

  for i in 0..max_classes { state.put_class(narrow_class(i)) }
  expect state.put_class(narrow_class(max_classes)) fails Rejection.full
  state.put_class(narrow_class(0))  // It can still replace one.

  // A forgotten limit is reported first.
  var forgetful = narrow_class(max_classes)
  forgetful.limits.tridem = 1
  expect state.put_class(forgetful) fails Rejection.bad("tandem")
}

test "a recalled truck neither needs nor takes a place in the queue" {
  var state = State()
  for number in 1..=2 {
    weigh_one(edit state)
    state.divert(WeighingNumber(number))
  }

  state.give_yard_order(WeighingNumber(1), :recall, Moment.epoch())
  for _ in 0..max_queued { _ = state.enqueue(rigid()) }
  state.give_yard_order(WeighingNumber(2), :recall, Moment.epoch())
  expect state.queue.size() == 1_000 and state.recalled.size() == 2
}

fn narrow_class(i: Int) -> Class {
  spacings = [classes.SpacingRange { low: 600 + i, high: 600 + i }]
  Class { ..samples.rigid_class, name: "class-{i}", spacings }
}
