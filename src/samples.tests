// Vehicles and classes that several modules' tests use.
import ./classes { Class, Limits, SpacingRange }
import ./trucks { Declaration, max_steps, Step, Truck }
import ./units { Kilograms, max_axles, Spacing, Speed }
import ./verdicts { Policy }

pub const rigid_class = Class {
  name: "rigid",
  spacings: [SpacingRange { low: 3_000, high: 6_000 }],
  limits: Limits { gross: 18_000, axle: 11_500, tandem: none, tridem: none },
}

pub const policy = Policy { classes: [rigid_class], tolerance: 200 }

// It has two axles, and weighs what it declares. At 3.6 km/h, it moves a millimeter a millisecond.
pub fn rigid(script: List<Step> = [], speed: Speed = 3.6) -> Truck {
  Truck {
    plate: "RIGID",
    declaration: Declaration { tare: 7_000, cargo: 9_000 },
    axles: [6_000, 10_000],
    spacings: [4_000],
    speed,
    script,
  }
}

// What a generated truck is made from.
pub data Parts {
  front: Kilograms,
  second: (Spacing, Kilograms),
  others: List<(Spacing, Kilograms)>,
  speed: Speed,
  script: List<Step>,
}

// The truck declares its true weight if it can, and its script's positions are folded onto the
// strips.
pub fn Parts.truck(self) -> Truck {
  rear = [@second] + @others.first_items(max_axles - 2)
  truck = Truck {
    plate: "ANY",
    declaration: Declaration { tare: @front, cargo: min(rear.sum(axle => axle.1), 1_000_000) },
    axles: [@front] + rear.map(axle => axle.1),
    spacings: rear.map(axle => axle.0),
    speed: @speed,
  }

  script = @script.first_items(max_steps).map(step => match step {
    :move_to(position) => Step.move_to(position % (truck.last_position() + 1))
    else => step
  })

  Truck { ..truck, script }
}
