// The requests that only read, and how their answers are written.
import ./classes { Class, Limits }
import ./lane { Outcome, Visit, Weighing }
import ./protocol { Query }
import ./rejection { Rejection }
import ./sensors { Signal }
import ./state { Entry, State }
import ./units { WeighingNumber }
import ./verdicts { Basis, Finding, Policy, Report }
import ./yard { Action, Stay }

const weighings_per_poll = 100

// Returns the reply.
pub fn run(state: State, query: Query) -> Text {
  // Whoever reopens the lane can see a release that stands.
  claim every number: WeighingNumber {
    if query is :status and state.lane.stage.is_released(number) {
      succeeds and result.ends_with(" release={number}")
    }
  }

  match query {
    :classes => listing(state.all_classes().map(class_line))
    :tolerance => "OK {state.tolerance}"
    :status => "OK {status_line(state)}"
    :queue => listing(state.unweighed().map(queue_line))
    :weighing(number) => {
      entry = state.weighings.get(number) else fail Rejection.missing
      "OK {weighing_line(entry, state.outcomes.get(number))}"
    }
    :poll(after) => {
      entries = state.weighings.all().after(after).limit(weighings_per_poll).values()
      listing(entries.map(entry => weighing_line(entry, state.outcomes.get(entry.weighing.number))))
    }
    :signals(number) => {
      recording = state.recordings.get(number) else fail Rejection.missing
      listing(recording.signals.map(signal_line))
    }
    :limits(number) => {
      recording = state.recordings.get(number) else fail Rejection.missing
      "OK {recording.basis.map(basis_line) else "unrecorded"}"
    }
    :auto_divert => if state.is_auto_diverting { "OK on" } else { "OK off" }
    :yard => {
      policy = state.policy()
      listing(state.yard.all().to_list().map(((number, stay)) => {
        entry = state.weighings.get(number) else panic("a truck is parked only after a weighing")
        stay_line(stay, entry.weighing, policy)
      }))
    }
    :actions(number) => {
      if not state.weighings.has(number) { fail Rejection.missing }
      listing(state.actions.all().under(number).values().map(action_line))
    }
  }
}

fn listing(lines: [Text]) -> Text {
  var reply = "OK {lines.size}"
  for line in lines { reply.add("\n{line}") }
  reply
}

// The line has the form that CLASS takes.
fn class_line(class: Class) -> Text {
  spacings = class.spacings.map(range => "{range.low}-{range.high}").join(",")
  "{class.name} spacings={spacings} {limit_fields(class.limits)}"
}

fn limit_fields(limits: Limits) -> Text {
  var fields = "gross={limits.gross} axle={limits.axle}"
  if limits.tandem is some(limit) { fields.add(" tandem={limit}") }
  if limits.tridem is some(limit) { fields.add(" tridem={limit}") }
  fields
}

fn status_line(state: State) -> Text {
  stage: Text = match state.lane.stage {
    :empty => "empty"
    :approaching(visit) => "approaching truck={visit.id}"
    :crossing(visit) => "crossing truck={visit.id}"
    :waiting(waiting) => "waiting truck={waiting.visit.id}"
    :leaving(visit) => "leaving truck={visit.id}"
  }

  presence = if state.lane.is_loop_occupied() { "occupied" } else { "clear" }
  queued = state.queue.size() + state.recalled.size()
  var line = "lane={stage} loop={presence} barrier={state.lane.barrier_motion().name} "
    + "mode={state.lane.mode.name} queued={queued} weighings={state.lane.weighing_count}"
  if state.lane.stage is :waiting(waiting) and waiting.is_released {
    line.add(" release={waiting.weighing.number}")
  }

  line
}

fn queue_line(visit: Visit) -> Text {
  "{visit.id} plate={visit.truck.plate} declared={visit.truck.declaration.gross()}"
}

// ## Weighings

fn weighing_line(entry: Entry, outcome: Outcome?) -> Text {
  weighing = entry.weighing
  verdict: Text = match weighing.verdict {
    :weighed(report) =>
      "{if weighing.verdict.is_pass() { "pass" } else { "hold" }} {report_fields(report)}"
    :invalid(fault, axle_count) => "invalid fault={fault.name} axle_count={axle_count}"
  }

  earlier = weighing.reweigh_of.map(number => " reweigh_of={number}") else ""
  "{weighing.number} truck={weighing.truck} plate={weighing.plate}{earlier} "
    + "declared={weighing.declaration.gross()} verdict={verdict} "
    + "outcome={outcome?.name else "waiting"} time={entry.taken}"
}

fn report_fields(report: Report) -> Text {
  measured = report.measured
  var fields = List<Text>()
  if not report.findings.is_empty() {
    fields.push("findings={report.findings.map(finding_word).join(",")}")
  }

  if report.class is some(name) { fields.push("class={name}") }
  fields.push("gross={measured.gross}")
  fields.push("axles={measured.axles.map(load => "{load}").join(",")}")
  fields.push("spacings={measured.spacings.map(spacing => "{spacing}").join(",")}")
  fields.push("groups={report.groups.map(group => "{group.axle_count}:{group.load}").join(",")}")
  fields.push("speed={measured.speed}")
  fields.join(" ")
}

fn finding_word(finding: Finding) -> Text {
  match finding {
    :unclassified => "unclassified"
    :over_gross => "gross"
    :over_axle(number) => "axle:{number}"
    :over_group(number) => "group:{number}"
    :misdeclared => "misdeclared"
  }
}

fn basis_line(basis: Basis) -> Text {
  class = basis.class.map(it => " class={it.name} {limit_fields(it.limits)}") else ""
  "tolerance={basis.tolerance}{class}"
}

fn signal_line(signal: Signal) -> Text {
  event: Text = match signal.event {
    :loop_occupied => "loop occupied"
    :hit(strip, load) => "hit {strip.name} {load}"
    :standstill => "loop standstill"
    :loop_cleared => "loop clear"
  }

  "{signal.at.micros()} {event}"
}

// ## The yard

fn stay_line(stay: Stay, weighing: Weighing, policy: Policy) -> Text {
  var line = "{weighing.number} truck={weighing.truck} plate={weighing.plate} "
    + "declared={stay.visit.truck.declaration.gross()}"
  over = policy.overloads_in(weighing.verdict).map(it => "{finding_word(it.finding)}:{it.excess}")
  if not over.is_empty() { line.add(" over={over.join(",")}") }
  line
}

fn action_line(action: Action) -> Text {
  order: Text = match action.order {
    :amend(declaration) => "amend tare={declaration.tare} cargo={declaration.cargo}"
    :reload(axles) => "reload axles={axles.map(load => "{load}").join(",")}"
    :recall => "recall"
    :turnback => "turnback"
  }

  "{order} time={action.taken}"
}
