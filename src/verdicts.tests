import ./classes { SpacingRange }
import ./samples { policy, rigid }
import ./trucks { Truck }
import ./units { Spacing }

fn findings(truck: Truck, rules: Policy = policy) -> List<Finding> {
  verdict = judge(scale.measure(truck.cross()), truck.declaration, rules)
  :weighed(report) = verdict else panic("it got no weight")
  expect verdict.is_pass() == report.findings.is_empty()
  report.findings
}

fn honest(axles: List<Kilograms>, spacings: List<Spacing> = [4_000]) -> Truck {
  declaration = Declaration { tare: 0, cargo: axles.sum(load => Int(load)) }
  Truck { plate: "A", declaration, axles, spacings, speed: 5 }
}

test "a weight may reach its limit" {
  expect findings(honest([6_500, 11_500])) == []
  expect findings(honest([6_501, 11_500])) == [:over_gross]
  expect findings(honest([6_499, 11_501])) == [:over_axle(2)]
  expect findings(honest([12_000, 12_000])) == [:over_gross, :over_axle(1), :over_axle(2)]
}

test "a vehicle needs a class with as many axles, whose ranges hold its spacings" {
  expect findings(honest([1, 1], [each(3_000, 6_000)])) == []
  expect findings(honest([1, 1], [each(2_999, 6_001)])) == [:unclassified]
  expect findings(honest([1, 1, 1], [4_000, 4_000])) == [:unclassified]
  expect findings(honest([1, 1]), Policy { classes: [], tolerance: 0 }) == [:unclassified]
}

test "a tandem has one limit, and a longer group has another" {
  class = Class {
    name: "six",
    spacings: List.filled(5, SpacingRange { low: 600, high: 9_000 }),
    limits: Limits { gross: 999, axle: 99, tandem: 20, tridem: 30 },
  }

  rules = Policy { classes: [samples.rigid_class, class], tolerance: 0 }
  spacings: List<Spacing> = [3_000, 1_300, 6_000, 1_300, 1_300]
  expect findings(honest([99, 10, 10, 10, 10, 10], spacings), rules) == []
  expect findings(honest([99, 10, 11, 10, 10, 10], spacings), rules) == [:over_group(2)]
  expect findings(honest([99, 10, 10, 10, 10, 11], spacings), rules) == [:over_group(3)]
  expect findings(honest([5, 5, 5, 5, 5, 6], List.filled(5, 1_300)), rules) == [:over_group(1)]
}

test "a declaration may be out by the tolerance, either way" {
  for (cargo, is_accepted) in [(8_799, false), (8_800, true), (9_200, true), (9_201, false)] {
    truck = Truck { ..rigid(), declaration: Declaration { tare: 7_000, cargo } }
    expect findings(truck) == if is_accepted { [] } else { [:misdeclared] }
  }
}
