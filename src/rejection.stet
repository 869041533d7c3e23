// Why a request was rejected. A rejected request changes nothing.
import ./units { Name }

pub type Rejection =
  | empty                 // The line is blank.
  | unknown               // There's no such command.
  | args                  // It has too many or too few words, or a field that it doesn't take.
  | bad(field: Text)      // This argument is left out, repeated, malformed or out of range.
  | missing               // There's no such class, truck or weighing.
  | overlap(class: Name)  // A vehicle could fit both the new class and this one.
  | gone                  // The truck isn't where the order needs it to be.
  | closed                // The barrier has been ordered closed.
  | full                  // The class table, the queue, the yard or a stay can take no more.

pub fn Rejection.reply(self) -> Text {
  match self {
    :empty => "ERR empty"
    :unknown => "ERR unknown"
    :args => "ERR args"
    :bad(field) => "ERR bad {field}"
    :missing => "ERR missing"
    :overlap(class) => "ERR overlap {class}"
    :gone => "ERR gone"
    :closed => "ERR closed"
    :full => "ERR full"
  }
}
