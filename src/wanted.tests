fn arch(rise: inches.Distance, outside: Side?) -> Wanted {
  through([(5_000_000, 0), (15_000_000, rise), (25_000_000, 0)], outside) else panic("no curve")
}

test "the outside is where the curve bulges, whichever way it's drawn" {
  expect arch(3_000_000, none).outside == :left
  expect arch(-3_000_000, none).outside == :right
  expect arch(-3_000_000, none).line == arch(3_000_000, none).line
}

test "the builder can put the outside in the hollow" {
  hollow = arch(3_000_000, :right)
  expect hollow.outside == :right and polyline.turn(hollow.line, 100) > 0.0
}
