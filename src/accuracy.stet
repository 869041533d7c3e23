// The scale never sees a truck, so these proofs are what tie its readings to the real one.
import ./scale { hits_are_all_but_the_ends, measure, steady_hits_are_measured_exactly }
import ./sensors { has_standstill }
import ./trucks { Truck }

pub proof fn stopping_or_reversing_gets_no_weight(truck: Truck) {
  claim if truck.stops_or_reverses() {
    if measure(truck.cross()) returns reading { reading is :invalid(_, _) }
  }
}

pub proof fn a_valid_weight_is_the_trucks_own(truck: Truck) {
  claim if measure(truck.cross()) returns :valid(measured) {
    measured.axles == truck.axles and measured.gross == truck.axles.sum()
  }

  if not has_standstill(truck.cross()) { hits_are_all_but_the_ends(truck.cross()) }
}

// A truck that keeps going forward is refused a weight only for its pace.
pub proof fn keeping_on_is_no_fault(truck: Truck) {
  require truck.stays_on_strips() and not truck.stops_or_reverses()

  claim if measure(truck.cross()) returns :invalid(fault, _) { fault is :fast | :unsteady }

  hits_are_all_but_the_ends(truck.cross())
}

// Every reweigh is such a crossing. A truck that changes speed can be given the wrong spacings.
pub proof fn a_slow_truck_with_no_script_is_measured_exactly(truck: Truck) {
  require truck.script.is_empty() and truck.speed <= 15

  claim if measure(truck.cross()) returns reading {
    reading is :valid(measured)
      and measured.axles == truck.axles
      and measured.spacings == truck.spacings
  }

  keeping_on_is_no_fault(truck)
  a_valid_weight_is_the_trucks_own(truck)
  steady_hits_are_measured_exactly(truck.cross(), truck.spacings, truck.speed)
}
