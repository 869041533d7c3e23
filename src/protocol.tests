// The proofs begin at a parsed request, so these check that it's the one that was sent.
import ./samples { Parts }

fn step_word(step: Step) -> Text {
  match step {
    :move_to(position) => "to:{position}"
    :stop(pause) => "stop:{pause.ms()}"
    :set_speed(speed) => "speed:{speed}"
  }
}

fn truck_line(truck: Truck) -> Text {
  axles = truck.axles.map(load => "{load}").join(",")
  spacings = truck.spacings.map(spacing => "{spacing}").join(",")
  script = truck.script.map(step_word).join(",")
  "TRUCK {truck.plate} tare={truck.declaration.tare} cargo={truck.declaration.cargo} "
    + "axles={axles} spacings={spacings} speed={truck.speed}"
    + if script.is_empty() { "" } else { " script={script}" }
}

// The protocol has no way to write part of a millisecond.
fn in_whole_ms(step: Step) -> Step {
  if step is :stop(pause) { :stop(Duration.from_ms(pause.ms())) } else { step }
}

test "any truck is read as it was sent, with its whole script" (parts: Parts) {
  truck = Parts { ..parts, script: parts.script.map(in_whole_ms) }.truck()
  expect parse(truck_line(truck)) == :command(:enqueue(truck))
}

// The proof that a truck isn't wrongly accused of reversing takes this for granted.
test "a truck is accepted exactly when its script stays on the strips" (
  parts: Parts,
  to: Position,
) {
  truck = Truck { ..parts.truck(), script: [:set_speed(5), :move_to(to), :stop(1ms)] }
  if to <= truck.spacings.sum(spacing => Int(spacing)) + 500 {
    expect parse(truck_line(truck)) == :command(:enqueue(truck))
  } else {
    expect parse(truck_line(truck)) fails Rejection.bad("script")
  }
}
