// Vehicles that several modules' tests use.
import ./trucks { Declaration, Step, Truck }
import ./units { Speed }

// It has two axles, and weighs what it declares. At 3.6 km/h, it moves a millimeter a millisecond.
pub fn rigid(script: List<Step> = [], speed: Speed = 3.6) -> Truck {
  Truck {
    plate: "RIGID",
    declaration: Declaration { tare: 7_000, cargo: 9_000 },
    axles: [6_000, 10_000],
    spacings: [4_000],
    speed,
    script,
  }
}
