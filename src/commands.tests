// Runs random days at the border, and checks what callers are told against the rules in NOTES.md.
// It uses only the protocol's text, and model.tests works out what to expect from what was sent.
import sim
import ./model { ModelClass, random_class, random_truck, Sent, Table }
import ./queries

// Handles a request as talk.stet does, but without a disk. A rejected request's draft is dropped.
fn send(edit state: State, line: Str) -> Text {
  var draft = copy state
  reply = respond(edit draft, line) catch e { return e.reply() }
  state = draft
  reply
}

fn respond(edit state: State, line: Str) -> Text {
  match protocol.parse(line) {
    :query(query) => queries.run(state, query)
    :command(command) => run(edit state, command, Moment.epoch())
  }
}

fn field(line: Str, key: Str) -> Text? {
  line.words().filter_map(word => word.strip_prefix("{key}=").map(value => Text(value))).first()
}

fn number(line: Str, key: Str) -> Int {
  field(line, key)?.to_int() else panic("{line} has no {key}")
}

// What a caller who saw every request would know. `expected` is each weighing's line up to its
// outcome, and `outcomes` is what became of each.
type Day {
  state: State = State(),
  table: Table = Table {},
  sent: List<Sent> = [],
  mode: Text = "auto",
  released: Set<Int> = Set(),
  truck: Int = 0,  // The one that was weighed last.
  expected: List<Text> = [],
  outcomes: List<Text> = [],
}

fn Day.put_class(edit self, class: ModelClass) {
  reply = send(edit @state, class.request())
  clashes = @table.classes.filter(other => other.name != class.name and other.overlaps(class))
  if clashes.is_empty() {
    expect reply == "OK"
    @table.classes.retain(other => other.name != class.name)
    @table.classes.push(class)
  } else {
    expect clashes.any(other => reply == "ERR overlap {other.name}")
  }
}

fn Day.remove_class(edit self, name: Str) {
  is_there = @table.classes.any(class => class.name == name)
  expect send(edit @state, "UNCLASS {name}") == if is_there { "OK" } else { "ERR missing" }
  @table.classes.retain(class => class.name != name)
}

// It's mostly about the latest weighing, but may be early or late.
fn Day.give_order(edit self, order: Str) {
  weighing = max(@outcomes.size + sim.one_of([0, 0, 0, 0, -1, 1]), 0)
  reply = send(edit @state, "{order} {weighing}")
  if not (1 <= weighing <= @outcomes.size) {
    expect reply == "ERR missing"
  } else if @outcomes[weighing - 1] != "waiting" {
    expect reply == "ERR gone"
  } else if order == "RELEASE" and @mode == "closed" {
    expect reply == "ERR closed"
  } else {
    expect reply == "OK"
    match order {
      "RELEASE" => _ = @released.add(weighing)
      "REWEIGH" => @outcomes[weighing - 1] = "reweighed"
      else => @outcomes[weighing - 1] = "diverted"
    }
  }
}

fn Day.act(edit self) {
  match Sim.below(20) {
    0..=2 => {
      @sent.push(random_truck("T{@sent.size + 1}"))
      expect send(edit @state, @sent[@sent.size - 1].request()) == "OK {@sent.size}"
    }
    3 => {
      @mode = sim.one_of(["auto", "auto", "open", "closed"])
      expect send(edit @state, "BARRIER {@mode}") == "OK"
    }
    4..=7 => @give_order(sim.one_of(["REWEIGH", "DIVERT", "RELEASE"]))
    8 => @put_class(random_class())
    9 => if Sim.below(3) == 0 {
      @remove_class(random_class().name)
    } else {
      @table.tolerance = Sim.below(400)
      expect send(edit @state, "TOLERANCE {@table.tolerance}") == "OK"
    }
    else => expect send(edit @state, "ADVANCE {Sim.below(sim.one_of([5_000, 30_000]))}") == "OK"
  }
}

// Trucks are weighed in the order that they were sent, by the table as it is now.
fn Day.expect_weighing(edit self) {
  is_reweigh = @outcomes.last() == "reweighed"
  if not is_reweigh { @truck += 1 }
  sent = @sent[@truck - 1]
  crossing = if is_reweigh { Sent { ..sent, speed: 50, driving: :steady } } else { sent }
  earlier = if is_reweigh { " reweigh_of={@expected.size}" } else { "" }
  @expected.push(
    "{@expected.size + 1} truck={@truck} plate={sent.plate}{earlier} "
      + "declared={sent.tare + sent.cargo} verdict={@table.verdict(crossing)}"
  )
  @outcomes.push("waiting")
}

// The outcome that a waiting truck gets if it sets off now, or none if it mustn't.
fn Day.way_out(self, weighing: Int) -> Text? {
  if @mode == "closed" { return none }
  if field(@expected[weighing - 1], "verdict") == "pass" { return "passed" }
  if @released.has(weighing) { return "released" }
  if @mode == "open" { "waved" } else { none }
}

fn Day.check(edit self) {
  poll = send(edit @state, "POLL 0")
  lines = poll.lines()[1..]
  expect lines.size >= @expected.size
  for index, line in lines {
    if index == @expected.size { @expect_weighing() }
    if @outcomes[index] == "waiting" and field(line, "outcome") != "waiting" {
      @outcomes[index] = @way_out(index + 1) else panic("it got out: {line}")
    }

    expect line.cut_text(" time=").0 == "{@expected[index]} outcome={@outcomes[index]}"
  }

  status = send(edit @state, "STATUS")
  lane = field(status, "lane")
  expect field(status, "mode") == @mode and number(status, "weighings") == lines.size
  expect @outcomes.count(outcome => outcome == "waiting") == if lane == "waiting" { 1 } else { 0 }
  expect (field(status, "loop") == "occupied") == (lane == "crossing" or lane == "leaving")
  if field(status, "loop") == "occupied" { expect field(status, "barrier") != "lowering" }
  if lane == "leaving" { expect field(status, "barrier") == "up" }
}

test "on a random day, every truck is weighed rightly, and only the right ones get out" {
  simulate(() => {
    var day = Day {}
    for _ in 0..12 { day.put_class(random_class()) }
    for _ in 0..120 {
      day.act()
      day.check()
    }

    // No truck was lost: each is weighed once the barrier is left open.
    day.mode = "open"
    expect send(edit day.state, "BARRIER open") == "OK"
    expect send(edit day.state, "ADVANCE 86400000") == "OK"
    day.check()
    expect day.truck == day.sent.size and not day.outcomes.has("waiting")
  })
}
