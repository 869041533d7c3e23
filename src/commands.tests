// Runs random days at the border, and checks what callers are told against the rules in NOTES.md.
// It uses only the protocol's text, and model.tests works out what to expect from what was sent.
import sim
import ./model {
  joined, ModelClass, random_borderline_class, random_class, random_truck, Sent, Table,
}
import ./queries
import ./replies { value_of, without_time }

// Handles a request as talk.stet does, but without a disk. A rejected request's draft is dropped.
fn send(edit state: State, line: Str) -> Text {
  var draft = copy state
  reply = respond(edit draft, line) catch e { return e.reply() }
  state = draft
  reply
}

fn respond(edit state: State, line: Str) -> Text {
  match protocol.parse(line) {
    :query(query) => queries.run(state, query)
    :command(command) => run(edit state, command, Moment.epoch())
  }
}

fn number_of(key: Str, line: Str) -> Int {
  value_of(key, line)?.to_int() else panic("{line} has no {key}")
}

// A truck that's due to be weighed.
data Turn { truck: Int, reweigh_of: Int? = none }

// `crossing` is the truck as it was then, and `line` is the weighing's up to its outcome.
data Expected { truck: Int, crossing: Sent, line: Text, limits: Text, actions: List<Text> = [] }

// What a caller who saw every request would know. `sent` has each truck as it now stands, and
// `outcomes` is what became of each weighing.
type Day {
  state: State = State(),
  table: Table = Table {},
  sent: List<Sent> = [],
  mode: Text = "auto",
  released: Set<Int> = Set(),
  shown_release: Int? = none,  // In the latest STATUS.
  is_auto_diverting: Bool = false,
  queue: List<Int> = [],
  coming: Turn? = none,  // It's in the lane, and is yet to be weighed.
  recalled: List<Turn> = [],
  parked: List<Int> = [],     // By their weighings.
  withdrawn: List<Int> = [],  // By their ids.
  weighed: Set<Int> = Set(),  // By their ids.
  expected: List<Expected> = [],
  outcomes: List<Text> = [],
}

fn Day.add_truck(edit self) {
  @sent.push(random_truck("T{@sent.size + 1}"))
  expect send(edit @state, @sent[@sent.size - 1].request()) == "OK {@sent.size}"
  @queue.push(@sent.size)
}

fn Day.can_withdraw(self, id: Int) -> Bool { not @withdrawn.has(id) and not @weighed.has(id) }

// It's often about the truck that's coming, but may name any truck, or none.
fn Day.withdraw(edit self) {
  any_id = Sim.below(@sent.size + 2)
  id = if Sim.below(3) == 0 { @coming?.truck else any_id } else { any_id }
  reply = send(edit @state, "TURNBACK truck={id}")
  if not (1 <= id <= @sent.size) {
    expect reply == "ERR missing"
  } else if not @can_withdraw(id) {
    expect reply == "ERR gone"
  } else {
    expect reply == "OK"
    @withdrawn.push(id)
    @queue.retain(other => other != id)
    if @coming?.truck == id { @coming = none }
  }
}

fn Day.set_auto_divert(edit self, is_on: Bool) {
  @is_auto_diverting = is_on
  expect send(edit @state, "AUTODIVERT {if is_on { "on" } else { "off" }}") == "OK"
}

fn Day.put_class(edit self, class: ModelClass) {
  reply = send(edit @state, class.request())
  clashes = @table.classes.filter(other => other.name != class.name and other.overlaps(class))
  if class.forgotten_limit() is some(limit) {
    expect reply == "ERR bad {limit}"
  } else if clashes.is_empty() {
    expect reply == "OK"
    @table.classes.retain(other => other.name != class.name)
    @table.classes.push(class)
  } else {
    expect clashes.any(other => reply == "ERR overlap {other.name}")
  }
}

fn Day.remove_class(edit self, name: Str) {
  is_there = @table.classes.any(class => class.name == name)
  expect send(edit @state, "UNCLASS {name}") == if is_there { "OK" } else { "ERR missing" }
  @table.classes.retain(class => class.name != name)
}

// It's mostly about the latest weighing, but may be early or late.
fn Day.give_lane_order(edit self, order: Str) {
  weighing = max(@outcomes.size + sim.one_of([0, 0, 0, 0, -1, 1]), 0)
  reply = send(edit @state, "{order} {weighing}")
  if not (1 <= weighing <= @outcomes.size) {
    expect reply == "ERR missing"
  } else if @outcomes[weighing - 1] != "waiting" {
    expect reply == "ERR gone"
  } else if order == "RELEASE" and @mode == "closed" {
    expect reply == "ERR closed"
  } else if order == "DIVERT" and @parked.size == 100 {
    expect reply == "ERR full"
  } else {
    expect reply == "OK"
    match order {
      "RELEASE" => _ = @released.add(weighing)
      "REWEIGH" => {
        @outcomes[weighing - 1] = "reweighed"
        @coming = Turn { truck: @expected[weighing - 1].truck, reweigh_of: weighing }
      }
      else => @park(weighing)
    }
  }
}

fn Day.park(edit self, weighing: Int) {
  @outcomes[weighing - 1] = "diverted"
  @parked.push(weighing)
}

// It's mostly about a parked truck, but may name any weighing, or none.
fn Day.give_yard_order(edit self, order: Str) {
  is_stray = @parked.is_empty() or Sim.below(4) == 0
  weighing = if is_stray { Sim.below(@expected.size + 2) } else { @parked[Sim.below(@parked.size)] }
  other = random_truck("")
  truck = @expected.get(weighing - 1)?.truck
  axle_count = if truck is some(id) and Sim.below(4) > 0 {
    @sent[id - 1].axles.size
  } else {
    other.axles.size
  }

  axles = List.filled_by(axle_count, _ => 7_000 + Sim.below(2_200))
  cargo = axles.sum() - other.tare
  fields: Text = match order {
    "AMEND" => " tare={other.tare} cargo={cargo}"
    "RELOAD" => " axles={joined(axles)}"
    else => ""
  }

  reply = send(edit @state, "{order} {weighing}{fields}")
  id = truck else {
    expect reply == "ERR missing"
    return
  }

  if not @parked.has(weighing) {
    expect reply == "ERR gone"
  } else if order == "RELOAD" and axle_count != @sent[id - 1].axles.size {
    expect reply == "ERR bad axles"
  } else {
    expect reply == "OK"
    @expected[weighing - 1].actions.push("{order.lower_ascii()}{fields}")
    match order {
      "AMEND" => @sent[id - 1] = Sent { ..@sent[id - 1], tare: other.tare, cargo }
      "RELOAD" => @sent[id - 1].axles = axles
      else => @parked.retain(number => number != weighing)
    }

    if order == "RECALL" { @recalled.push(Turn { truck: id, reweigh_of: weighing }) }
  }

  @check_actions(weighing)
}

fn Day.act(edit self) {
  match Sim.below(26) {
    0..=2 => @add_truck()
    3 => {
      @mode = sim.one_of(["auto", "auto", "open", "closed"])
      expect send(edit @state, "BARRIER {@mode}") == "OK"
    }
    4..=7 => @give_lane_order(sim.one_of(["REWEIGH", "DIVERT", "RELEASE"]))
    8 => @put_class(random_class())
    9 => if Sim.below(3) == 0 {
      @remove_class(random_class().name)
    } else {
      @table.tolerance = Sim.below(400)
      expect send(edit @state, "TOLERANCE {@table.tolerance}") == "OK"
    }
    10..=13 => @give_yard_order(sim.one_of(["AMEND", "RELOAD", "RECALL", "RECALL", "TURNBACK"]))
    14 => @set_auto_divert(Sim.below(3) == 0)
    15 => @withdraw()
    else => expect send(edit @state, "ADVANCE {Sim.below(sim.one_of([5_000, 30_000]))}") == "OK"
  }
}

// Recalled trucks come first, and the rest in the order that they were sent.
fn Day.next_turn(edit self) -> Turn {
  if @coming.take() is some(turn) { return turn }
  if not @recalled.is_empty() { return @recalled.remove(0) }
  Turn { truck: @queue.remove(0) }
}

// A truck is weighed by the table as it is now, and parked by the orders that stand now.
fn Day.expect_weighing(edit self) {
  Turn { truck, reweigh_of } = @next_turn()
  sent = @sent[truck - 1]
  crossing = if reweigh_of is none { sent } else { Sent { ..sent, speed: 50, driving: :steady } }
  earlier = reweigh_of.map(weighing => " reweigh_of={weighing}") else ""
  line = "{@expected.size + 1} truck={truck} plate={sent.plate}{earlier} "
    + "declared={sent.tare + sent.cargo} verdict={@table.verdict(crossing)}"
  is_pass = value_of("verdict", line) == "pass"
  @expected.push(Expected { truck, crossing, line, limits: @table.limits(crossing) })
  @check_limits(@expected.size)
  _ = @weighed.add(truck)
  @outcomes.push("waiting")
  if @is_auto_diverting and not is_pass and @mode != "open" and @parked.size < 100 {
    @park(@expected.size)
  }
}

// The outcome that a waiting truck gets if it sets off now, or none if it mustn't.
fn Day.way_out(self, weighing: Int) -> Text? {
  if @mode == "closed" { return none }
  if value_of("verdict", @expected[weighing - 1].line) == "pass" { return "passed" }
  if @released.has(weighing) { return "released" }
  if @mode == "open" { "waved" } else { none }
}

fn Day.check(edit self) {
  (first, second) = (send(edit @state, "POLL 0"), send(edit @state, "POLL 100"))
  lines = first.lines()[1..] + second.lines()[1..]
  expect lines.size >= @expected.size
  for index, line in lines {
    if index == @expected.size { @expect_weighing() }
    if @outcomes[index] == "waiting" and value_of("outcome", line) != "waiting" {
      @outcomes[index] = @way_out(index + 1) else panic("it got out: {line}")
      expect value_of("verdict", line) == "pass" or @mode == "open" or @shown_release == index + 1
    }

    expect without_time(line) == "{@expected[index].line} outcome={@outcomes[index]}"
  }

  status = send(edit @state, "STATUS")
  lane = value_of("lane", status)
  expect value_of("mode", status) == @mode and number_of("weighings", status) == lines.size
  expect @outcomes.count(outcome => outcome == "waiting") == if lane == "waiting" { 1 } else { 0 }
  expect (value_of("loop", status) == "occupied") == (lane == "crossing" or lane == "leaving")
  if value_of("loop", status) == "occupied" { expect value_of("barrier", status) != "lowering" }
  if lane == "leaving" { expect value_of("barrier", status) == "up" }
  if lane == "approaching" or lane == "crossing" {
    @coming = @next_turn()
    expect @coming?.truck == number_of("truck", status)
  }

  expect number_of("queued", status) == @queue.size + @recalled.size
  if lane == "empty" { expect number_of("queued", status) == 0 }
  @check_release(status)
  @check_queue()
  @check_yard()
}

// A release is shown for as long as its truck waits, and nothing else follows the count.
fn Day.check_release(edit self, status: Str) {
  latest = @outcomes.size
  is_standing = @released.has(latest) and @outcomes.last() == "waiting"
  expect status.ends_with(" weighings={latest}{if is_standing { " release={latest}" } else { "" }}")
  @shown_release = value_of("release", status)?.to_int()
}

fn Day.check_queue(edit self) {
  var lines = List<Text>()
  for index, sent in @sent {
    if @can_withdraw(index + 1) {
      lines.push("\n{index + 1} plate={sent.plate} declared={sent.tare + sent.cargo}")
    }
  }

  expect send(edit @state, "QUEUE") == "OK {lines.size}{lines.join("")}"
}

fn Day.check_yard(edit self) {
  lines = @parked.sorted().map(weighing => {
    Expected { truck, crossing, .. } = @expected[weighing - 1]
    sent = @sent[truck - 1]
    "\n{weighing} truck={truck} plate={sent.plate} declared={sent.tare + sent.cargo}"
      + @table.over(crossing)
  })

  expect send(edit @state, "YARD") == "OK {lines.size}{lines.join("")}"
}

fn Day.check_limits(edit self, weighing: Int) {
  expect send(edit @state, "LIMITS {weighing}") == "OK {@expected[weighing - 1].limits}"
}

fn Day.check_actions(edit self, weighing: Int) {
  lines = @expected[weighing - 1].actions.map(action => "\n{action} time={Moment.epoch()}")
  expect send(edit @state, "ACTIONS {weighing}") == "OK {lines.size}{lines.join("")}"
}

fn Day.play(edit self, steps: Int) {
  for _ in 0..12 { @put_class(random_class()) }
  for _ in 0..steps {
    @act()
    @check()
  }

  // No truck was lost: each that wasn't withdrawn is weighed once the barrier is left open.
  @mode = "open"
  expect send(edit @state, "BARRIER open") == "OK"
  expect send(edit @state, "ADVANCE 86400000") == "OK"
  @check()
  expect @queue.is_empty() and @recalled.is_empty() and @coming is none
  expect not @outcomes.has("waiting")
  for id in 1..=@sent.size {
    expect @expected.any(weighing => weighing.truck == id) != @withdrawn.has(id)
  }

  for weighing in 1..=@expected.size {
    @check_limits(weighing)
    @check_actions(weighing)
  }
}

test "on a random day, every truck is weighed rightly, and only the right ones get out" {
  simulate(() => {
    var day = Day {}
    day.play(150)
  })
}

test "the same holds on a day that starts with the yard full" {
  simulate(() => {
    var day = Day {}
    day.set_auto_divert(true)
    for _ in 0..104 { day.add_truck() }
    expect send(edit day.state, "ADVANCE 86400000") == "OK"
    day.check()
    expect day.parked.size == 100
    day.play(30)
  })
}

test "a class that gives one group limit is refused exactly when a vehicle could need the other" {
  simulate(() => {
    var day = Day {}
    for _ in 0..100 { day.put_class(random_borderline_class()) }
  })
}
