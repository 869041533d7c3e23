import ./samples { policy, rigid }

// Returns the weighings and the departures in that time.
fn Lane.run(edit self, time: Duration) -> List<Progress> {
  var news = List<Progress>(), time_left = time
  loop {
    match @step(edit time_left, policy) {
      :out_of_time => return news
      :moved_on => {}
      progress => news.push(progress)
    }
  }
}

fn lane_with(truck: Truck) -> Lane {
  var lane = Lane()
  lane.admit(Visit { id: TruckId(1), truck })
  lane
}

test "the barrier opens for a truck that passes, and closes once it's gone" {
  var lane = lane_with(rigid())
  expect lane.run(4_999ms) == [] and not lane.is_loop_occupied()
  expect lane.run(1ms) == [] and lane.is_loop_occupied()
  expect lane.run(8_499ms) == [] and lane.barrier_motion() == :down

  [:weighed(weighing, signals)] = lane.run(1ms) else panic("it wasn't weighed")
  expect weighing.number == WeighingNumber(1) and weighing.verdict.is_pass()
  expect signals == rigid().cross()
  expect lane.run(2_999ms) == [] and lane.barrier_motion() == :rising

  expect lane.run(1ms) == [:let_out(weighing.number, :passed)]
  expect lane.run(2_879ms) == [] and lane.is_loop_occupied() and lane.barrier_motion() == :up
  expect lane.run(1ms) == [] and lane.stage == :empty and lane.barrier_motion() == :lowering
  expect lane.run(3s) == [] and lane.barrier_motion() == :down
}

test "a truck that doesn't pass is held" {
  var lane = lane_with(each(rigid([:stop(1s)]), Truck { ..rigid(), axles: [6_000, 12_000] }))
  expect lane.run(24h) is [:weighed(_, _)]
  expect lane.stage is :waiting(_) and lane.barrier_motion() == :down
}

test "how time is cut up makes no difference" (parts: samples.Parts, slices: List<u32>) {
  var in_slices = lane_with(parts.truck()), at_once = copy in_slices, news = List<Progress>()
  for slice in slices { news.append(in_slices.run(Int(slice) * 1us)) }

  expect at_once.run(slices.sum(slice => Int(slice)) * 1us) == news
  expect at_once.stage == in_slices.stage and at_once.barrier.lift == in_slices.barrier.lift
}
