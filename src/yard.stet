// A truck's stay in the inspection yard, and the orders that officers give for it.
import ./lane { Visit }

pub data Stay { visit: Visit, action_count: Int = 0 }

pub type Order =
  | recall    // Sends it to be weighed again.
  | turnback  // Refuses it entry for good.

// An order that was accepted.
pub data Action { taken: Moment, order: Order }
