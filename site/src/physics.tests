import ./night { Crossing }

// The readout is so slow here that the buffer stays full after twelve events.
fn fed(crossings: [Crossing], prescale: Int) -> Detector {
  var detector = Detector()
  for crossing in crossings { detector = detector.ticked(crossing, prescale, 1) }
  detector
}

test "a share is 100.0% until a real collision fires its trigger" {
  expect kept(Detector()) == 1000
  expect kept(fed(List.filled(30, Crossing.false_alarm(:muon)), 2)) == 1000
  expect kept(fed(List.filled(30, Crossing.collision(:soft)), 2)) == 1000
}

test "a false firing that's recorded doesn't make up for a collision that's skipped" {
  expect share(fed([:false_alarm(:jet), :collision(:jet)], 2), :jet) == 0
}

test "lost collisions count against a share, and both it and the mean are rounded down" {
  detector = fed(List.filled(18, Crossing.collision(:jet)), 1)
  expect share(detector, :jet) == 666 and kept(detector) == 916
}
