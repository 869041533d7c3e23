// Runs random days at the border, and checks what callers are told against the rules in NOTES.md.
// It uses only the protocol's text, and works out what to expect from the trucks that it sent.
import sim
import ./queries

// Handles a request as talk.stet does, but without a disk. A rejected request's draft is dropped.
fn send(edit state: State, line: Str) -> Text {
  var draft = copy state
  reply = respond(edit draft, line) catch e { return e.reply() }
  state = draft
  reply
}

fn respond(edit state: State, line: Str) -> Text {
  match protocol.parse(line) {
    :query(query) => queries.run(state, query)
    :command(command) => run(edit state, command, Moment.epoch())
  }
}

fn field(line: Str, key: Str) -> Text? {
  line.words().filter_map(word => word.strip_prefix("{key}=").map(value => Text(value))).first()
}

fn number(line: Str, key: Str) -> Int {
  field(line, key)?.to_int() else panic("{line} has no {key}")
}

const class = "CLASS three spacings=3000-5000,1200-1500 gross=26000 axle=10000 tandem=18000"

data Sent { axles: [Int; 3], wheelbase: Int, declared: Int, script: Text }

fn random_truck() -> Sent {
  axles = [7_000 + Sim.below(2_000), 8_000 + Sim.below(2_100), 8_000 + Sim.below(1_500)]
  here = 1 + Sim.below(4_000)
  script: Text = match Sim.below(6) {
    0 => " script=to:{here},stop:{1 + Sim.below(3_000)}"
    1 => " script=to:{here},to:{Sim.below(here)}"
    else => ""
  }

  declared = axles.sum() - 250 + Sim.below(500)
  Sent { axles, wheelbase: 2_900 + Sim.below(2_200), declared, script }
}

fn Sent.request(self) -> Text {
  "TRUCK T tare=0 cargo={@declared} axles={@axles[0]},{@axles[1]},{@axles[2]} "
    + "spacings={@wheelbase},1300 speed={3 + Sim.below(13)}{@script}"
}

fn Sent.is_legal(self) -> Bool {
  3_000 <= @wheelbase <= 5_000
    and @axles.sum() <= 26_000
    and @axles.all(load => load <= 10_000)
    and @axles[1] + @axles[2] <= 18_000
    and (@axles.sum() - @declared).abs() <= 200
}

fn check_weighing(line: Str, truck: Sent) {
  if truck.script != "" and field(line, "reweigh_of") is none {
    expect field(line, "verdict") == "invalid" and field(line, "gross") is none
    expect number(line, "axle_count") == 3
  } else {
    expect field(line, "verdict") == if truck.is_legal() { "pass" } else { "hold" }
    expect field(line, "axles") == truck.axles.map(load => "{load}").join(",")
    expect number(line, "gross") == truck.axles.sum()
  }
}

test "on a random day, every truck is weighed rightly, and only the right ones get out" {
  simulate(() => {
    var state = State(), sent = List<Sent>(), released = Set<Int>(), while_open = Set<Int>()
    expect send(edit state, class) == "OK"
    for _ in 0..120 {
      before = send(edit state, "STATUS")
      latest = number(before, "weighings")
      match Sim.below(12) {
        0 | 1 => {
          sent.push(random_truck())
          expect send(edit state, sent[sent.size - 1].request()) == "OK {sent.size}"
        }
        2 => _ = send(edit state, "BARRIER {sim.one_of(["auto", "auto", "open", "closed"])}")
        3 => _ = send(edit state, "{sim.one_of(["REWEIGH", "DIVERT"])} {latest}")
        4 => if send(edit state, "RELEASE {latest}") == "OK" { released.add(latest) }
        else => expect send(edit state, "ADVANCE {Sim.below(5_000)}") == "OK"
      }

      status = send(edit state, "STATUS")
      if field(status, "loop") == "occupied" { expect field(status, "barrier") != "lowering" }
      if field(status, "lane") == "leaving" { expect field(status, "barrier") == "up" }
      if field(status, "mode") == "open" {
        while_open.extend([latest, number(status, "weighings")])
      }
    }

    var previous_truck = 0
    for index, line in send(edit state, "POLL 0").lines()[1..] {
      expect line.starts_with("{index + 1} ")
      truck = number(line, "truck")
      expect truck == previous_truck + if field(line, "reweigh_of") is none { 1 } else { 0 }
      previous_truck = truck

      check_weighing(line, sent[truck - 1])
      outcome = field(line, "outcome")
      if outcome == "passed" { expect field(line, "verdict") == "pass" }
      if outcome == "released" { expect released.has(index + 1) }
      if outcome == "waved" { expect while_open.has(index + 1) }
    }
  })
}
