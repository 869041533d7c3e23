// Compares a vehicle's reading with its class's limits, and with its declaration.
import ./classes { Class, Limits }
import ./groups { Group, group_axles, is_group }
import ./scale { Fault, Measurement, Reading }
import ./trucks { Declaration }
import ./units { Kilograms, Name }

// What the user has set. A vehicle may weigh `tolerance` more or less than it declares.
pub data Policy { classes: List<Class>, tolerance: Kilograms }

pub spec fn Policy.has_no_overlap(self) -> Bool {
  every a in @classes {
    every b in @classes { a == b or not a.overlaps(b) }
  }
}

// Whether a vehicle weighs what it declared, has a class, and is within the limits of every class
// that it's in.
pub spec fn Policy.allows(
  self,
  axles: [Kilograms],
  spacings: [Int],
  declaration: Declaration,
) -> Bool {
  (axles.sum() - declaration.tare - declaration.cargo).abs() <= @tolerance
    and (any class in @classes { class.describes(spacings) })
    and every class in @classes {
      if class.describes(spacings) { is_within(axles, spacings, class.limits) }
    }
}

// The part of a policy that one vehicle was judged by. There's no class if none fitted, or if the
// weighing was invalid.
pub data Basis { tolerance: Kilograms, class: Class? }

// Axles and groups are numbered from 1, at the front.
pub type Finding =
  | unclassified
  | over_gross
  | over_axle(number: Int)
  | over_group(number: Int)
  | misdeclared

// A limit that's exceeded, and by how many kilograms.
pub data Overload { finding: Finding, excess: Int }

pub data Report {
  measured: Measurement,
  groups: List<Group>,
  class: Name?,
  findings: List<Finding>,
}

pub type Verdict = weighed(Report) | invalid(fault: Fault, axle_count: Int)

pub fn Verdict.is_pass(self) -> Bool { self is :weighed(report) and report.findings.is_empty() }

pub fn judge(reading: Reading, declaration: Declaration, policy: Policy) -> Verdict {
  // A reading's weights are reported as they are, and an invalid one is never given any.
  claim match reading {
    :valid(measured) => result is :weighed(report)
      and report.measured == measured
      and report.groups == group_axles(measured.axles, measured.spacings)
    :invalid(fault, axle_count) => result == :invalid(fault, axle_count)
  }

  // A vehicle passes exactly when it weighs what it declared, and is within its class's limits.
  claim result.is_pass()
    == (reading is :valid(measured)
      and (measured.gross - declaration.tare - declaration.cargo).abs() <= policy.tolerance
      and policy.classes.first_where(class => class.describes(measured.spacings)) is some(class)
      and is_within(measured.axles, measured.spacings, class.limits))

  // So with a table that the server accepts, no vehicle gets by on another class's limits.
  claim if policy.has_no_overlap() {
    result.is_pass()
      == (reading is :valid(measured)
        and policy.allows(measured.axles, measured.spacings, declaration))
  }

  match reading {
    :valid(measured) => :weighed(inspect(measured, declaration, policy))
    :invalid(fault, axle_count) => :invalid(fault, axle_count)
  }
}

// It looks at every run of axles that's a group, so it doesn't depend on how the code finds them.
spec fn is_within(axles: [Kilograms], spacings: [Int], limits: Limits) -> Bool {
  axles.sum() <= limits.gross
    and (every load in axles { load <= limits.axle })
    and every start in 0..axles.size {
      every end in start..=axles.size {
        if is_group(spacings, start, end) {
          is_group_within(end - start, axles[start..end].sum(), limits)
        }
      }
    }
}

spec fn is_group_within(axle_count: Int, load: Int, limits: Limits) -> Bool {
  (if axle_count == 2 and limits.tandem is some(limit) { load <= limit })
    and (if axle_count >= 3 and limits.tridem is some(limit) { load <= limit })
}

fn inspect(measured: Measurement, declaration: Declaration, policy: Policy) -> Report {
  groups = group_axles(measured.axles, measured.spacings)
  class = policy.class_of(measured)
  var findings: List<Finding> = if class is some(found) {
    overloads(measured, groups, found.limits).map(overload => overload.finding)
  } else {
    [:unclassified]
  }

  difference = measured.gross - declaration.gross()
  if difference.abs() > policy.tolerance { findings.push(:misdeclared) }
  Report { measured, groups, class: class?.name, findings }
}

fn Policy.class_of(self, measured: Measurement) -> Class? {
  @classes.first_where(class => class.fits(measured.spacings))
}

// The verdict has to be one that this policy gave.
pub fn Policy.basis_of(self, verdict: Verdict) -> Basis {
  class = if verdict is :weighed(report) { @class_of(report.measured) } else { none }
  Basis { tolerance: @tolerance, class }
}

// The basis comes from the policy, and is enough to reach the very same verdict again.
pub proof fn a_basis_explains_its_verdict(
  reading: Reading,
  declaration: Declaration,
  policy: Policy,
) {
  spec verdict = judge(reading, declaration, policy)
  spec basis = policy.basis_of(verdict)
  claim basis.tolerance == policy.tolerance
  claim if basis.class is some(class) {
    policy.classes.has(class)
      and (verdict is :weighed(report) and report.class == class.name)
      and verdict == judge(reading, declaration, Policy { ..policy, classes: [class] })
  } else {
    verdict == judge(reading, declaration, Policy { ..policy, classes: [] })
  }
}

// Compares an earlier weighing with the class that it fits under this policy.
pub fn Policy.overloads_in(self, verdict: Verdict) -> List<Overload> {
  :weighed(report) = verdict else return []
  class = @class_of(report.measured) else return []
  overloads(report.measured, report.groups, class.limits)
}

fn overloads(measured: Measurement, groups: [Group], limits: Limits) -> List<Overload> {
  claim result.is_empty()
    == (measured.gross <= limits.gross
      and (every load in measured.axles { load <= limits.axle })
      and every group in groups { is_group_within(group.axle_count, group.load, limits) })

  // Each excess is just what has to come off to reach that limit.
  claim every overload in result {
    overload.excess > 0 and match overload.finding {
      :over_gross => measured.gross - overload.excess == limits.gross
      :over_axle(number) =>
        measured.axles.get(number - 1) is some(load) and load - overload.excess == limits.axle
      :over_group(number) => groups.get(number - 1) is some(group)
        and is_group_within(group.axle_count, group.load - overload.excess, limits)
        and not is_group_within(group.axle_count, group.load - overload.excess + 1, limits)
      :unclassified | :misdeclared => false
    }
  }

  var found = List<Overload>()
  if measured.gross > limits.gross {
    found.push(Overload { finding: :over_gross, excess: measured.gross - limits.gross })
  }

  for index, load in measured.axles {
    if load > limits.axle {
      found.push(Overload { finding: :over_axle(index + 1), excess: load - limits.axle })
    }
  }

  for index, group in groups {
    if group_limit(group, limits) is some(limit) and group.load > limit {
      found.push(Overload { finding: :over_group(index + 1), excess: group.load - limit })
    }
  }

  found
}

fn group_limit(group: Group, limits: Limits) -> Kilograms? {
  if group.axle_count < 2 { return none }
  if group.axle_count == 2 { limits.tandem } else { limits.tridem }
}
