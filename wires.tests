const clock_low = Lines { clock: false, data: true }
const data_low = Lines { clock: true, data: false }
const both_low = Lines { clock: false, data: false }

test "whoever pulls low wins" (lines: Lines) {
  expect lines.joined(released) == lines and lines.joined(both_low) == both_low
  expect clock_low.joined(data_low) == both_low
}

test "data that moves is a start or a stop only under a high clock" {
  expect data_low.edge_from(released) == :start and released.edge_from(data_low) == :stop
  expect both_low.edge_from(clock_low) is none and released.edge_from(released) is none
  expect both_low.edge_from(released) == :clock_fell
  expect released.edge_from(both_low) == :clock_rose
}
