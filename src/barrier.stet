// The exit barrier's arm, and the interlock that keeps it off whatever is on the loop.
import server/store

// How long the arm takes to go all the way up, or down.
const swing_time = 3s

pub type Motion = down | rising | up | lowering

// `lift` is how far up the arm is, as the time that it takes to get there.
pub type Barrier { pub readonly lift: Duration = 0s } where 0s <= lift <= swing_time

pub Barrier is store.Row

pub fn Barrier.new() -> Barrier { Barrier {} }

pub fn Barrier.is_up(self) -> Bool {
  // The lane's claims go by this, so it has to mean all the way.
  claim result == (@lift == 3s)

  @lift == swing_time
}

pub fn Barrier.time_to_open(self) -> Duration { swing_time - @lift }

// If the loop becomes occupied while the arm is coming down, it goes back up.
pub fn Barrier.motion(self, should_open: Bool, is_loop_occupied: Bool) -> Motion {
  if should_open or (is_loop_occupied and @lift > 0s) {
    if @is_up() { :up } else { :rising }
  } else {
    if @lift == 0s { :down } else { :lowering }
  }
}

// Moves the arm for a time in which neither the order nor the loop changes.
pub fn Barrier.run(edit self, time: Duration, should_open: Bool, is_loop_occupied: Bool) {
  require time >= 0s

  claim if is_loop_occupied { @lift >= old @lift }

  // It does open and close, and a closed barrier stays closed until it's told to open.
  claim if should_open and time >= old @time_to_open() { @is_up() }
  claim if not should_open and not is_loop_occupied and time >= old @lift { @lift == 0s }
  claim if not should_open and old @lift == 0s { @lift == 0s }

  match @motion(should_open, is_loop_occupied) {
    :rising => @lift += min(time, @time_to_open())
    :lowering => @lift -= min(time, @lift)
    :up | :down => {}
  }
}
