fn standard_master() -> Master { Master(Timing(1000, [standard])) }

// Ticks a master that's alone on the wires until its transaction ends.
fn run_alone(edit master: Master) {
  while master.is_running() { _ = master.tick(master.pins()) }
}

test "nobody answers on an empty bus" {
  var master = standard_master()
  master.begin([Message.writing(0x50, [1])])
  expect master.finish() is none
  run_alone(edit master)
  expect master.pins() == released
  expect master.finish() fails Failure { reason: :no_answer, message: 0, bytes: 0, .. }
  expect master.finish() is none
}

test "a transaction can't be begun until the last one's outcome has been taken" {
  var master = standard_master()
  master.begin([Message.writing(0x50, [1])])
  expect master.begin([]) fails Unfinished {}
  run_alone(edit master)
  expect master.begin([]) fails Unfinished {}
  expect master.finish() fails Failure { reason: :no_answer, .. }
  master.begin([])
}

test "an empty transaction succeeds without a tick" {
  var master = standard_master()
  master.begin([])
  expect master.finish() is some(bytes) and bytes.is_empty()
}
