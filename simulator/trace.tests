fn drawn(clock_row: Str, data_row: Str) -> Trace {
  var trace = Trace.new()
  for tick in 0..clock_row.size {
    trace.record(Lines { clock: clock_row[tick] == '-', data: data_row[tick] == '-' })
  }

  trace
}

test "bytes, acknowledgments and stray pulses are decoded" {
  trace = drawn("--_-_-_-_-_-_-_-_-_-_-_-_--", "-_--__--________--__--____-")
  expect trace.decode() == "S a1+ (2) P"
}

test "pulses that follow no start make no byte, however many there are" {
  (clock_row, data_row, before) = each(("-", "-", ""), ("---", "-_-", "S P "))
  pulses = each(1, 8, 9, 10, 18)
  trace = drawn(clock_row + "_-".repeat(pulses) + "_", data_row + "_".repeat(2 * pulses + 1))
  expect trace.decode() == "{before}({pulses})"
}

test "only whole pulses are measured" {
  trace = drawn("-___--____-----_", "----------------")
  expect trace.shortest(:clock_fell, :clock_rose) == 3
  expect trace.shortest(:clock_rose, :clock_fell) == 2
  expect trace.shortest(:clock_rose, :clock_rose) == 6
  expect trace.shortest(:start, :clock_fell) is none
}

expect drawn("--__-", "-__--").draw(1, 99) == "clock ‾__‾\ndata  __‾‾"
