import ./night { Crossing }
import ./rigs { fed }

test "a share is 100.0% until a real collision fires its trigger" {
  expect kept(Detector()) == 1000
  expect kept(fed(List.filled(30, Crossing.false_alarm(:muon)), prescale: 2)) == 1000
  expect kept(fed(List.filled(30, Crossing.collision(:soft)), prescale: 2)) == 1000
}

test "a false firing that's recorded doesn't make up for a collision that's skipped" {
  expect share(fed([:false_alarm(:jet), :collision(:jet)], prescale: 2), :jet) == 0
}

test "lost collisions count against a share, and both it and the mean are rounded down" {
  detector = fed(List.filled(18, Crossing.collision(:jet)))
  expect share(detector, :jet) == 666 and kept(detector) == 916
}
