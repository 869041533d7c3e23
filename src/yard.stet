// A truck's stay in the inspection yard, and the orders that officers give for it.
import ./lane { Visit }
import ./rejection { Rejection }
import ./trucks { Declaration, Truck }
import ./units { Kilograms, WeighingNumber }

// Amendments and reloads in all, in one stay.
const max_corrections = 100

// A parked truck, and how many amendments and reloads it has had.
pub data Stay { visit: Visit, correction_count: Int = 0 }

pub type Order =
  | amend(Declaration)              // Replaces what it declares.
  | reload(axles: List<Kilograms>)  // Replaces what it really weighs.
  | recall                          // Sends it to be weighed again.
  | turnback                        // Refuses it entry for good.

// Whether this order changes `before`, which is parked after that weighing, into `after`.
pub spec fn Order.transforms(self, before: Visit, after: Visit, number: WeighingNumber) -> Bool {
  match self {
    :amend(declaration) => after == Visit { ..before, truck: Truck { ..before.truck, declaration } }
    :reload(axles) => axles.size == before.truck.axles.size
      and after == Visit { ..before, truck: Truck { ..before.truck, axles } }
    :recall => after.is_reweigh_of(before, number)
    :turnback => false
  }
}

// An order that was accepted.
pub data Action { taken: Moment, order: Order }

// A stay's actions are numbered from 0. A recall or a turnback ends the stay, so whatever the next
// action is, all those before it were corrections.
pub fn Stay.next_action_index(self) -> Int { @correction_count }

pub fn Stay.amended(self, declaration: Declaration) -> Stay {
  @corrected(Truck { ..@visit.truck, declaration })
}

pub fn Stay.reloaded(self, axles: List<Kilograms>) -> Stay {
  if axles.size != @visit.truck.axles.size { fail Rejection.bad("axles") }
  @corrected(Truck { ..@visit.truck, axles })
}

fn Stay.corrected(self, truck: Truck) -> Stay {
  if @correction_count >= max_corrections { fail Rejection.full }
  Stay { visit: Visit { ..@visit, truck }, correction_count: @correction_count + 1 }
}
