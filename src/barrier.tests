test "the arm takes three seconds each way" {
  var barrier = Barrier()
  barrier.run(2_999ms, should_open: true, is_loop_occupied: false)
  expect barrier.motion(true, false) == :rising
  barrier.run(1ms, should_open: true, is_loop_occupied: false)
  expect barrier.motion(true, false) == :up

  barrier.run(2_999ms, should_open: false, is_loop_occupied: false)
  expect barrier.motion(false, false) == :lowering
  barrier.run(1ms, should_open: false, is_loop_occupied: false)
  expect barrier.motion(false, false) == :down
}

test "an arm that's nearly down goes back up for an occupied loop" {
  var barrier = Barrier { lift: 1us }
  barrier.run(1h, should_open: false, is_loop_occupied: true)
  expect barrier.is_up()
}
