// The stored data, and the rules that every change to it has to follow.
import server/saved_state
import server/store
import ./classes { Class }
import ./rejection { Rejection }
import ./units { Name }

const max_classes = 200

pub type State { classes: store.Table<Name, Class> = store.Table(max_rows: max_classes) }

pub State is store.Tables

pub const database = saved_state.Database<State>.new()

pub State is saved_state.Stored {
  fn rules(_before: State, _after: State, edit _tx: saved_state.Tx) {}
}

// ## Classes

// They're in the order of their names.
pub fn State.all_classes(self) -> List<Class> { @classes.all().values() }

// Adds a class, or replaces the one that has its name.
pub fn State.put_class(edit self, class: Class) {
  for other in @all_classes() {
    if other.name != class.name and other.overlaps(class) { fail Rejection.overlap(other.name) }
  }

  if @classes.size() >= max_classes and not @classes.has(class.name) { fail Rejection.full }
  @classes.put(class.name, class)
}

pub fn State.remove_class(edit self, name: Name) {
  if not @classes.has(name) { fail Rejection.missing }
  @classes.remove(name)
}
