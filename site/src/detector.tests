import ./rigs { fed }

const jet = Crossing.collision(:jet)
const noise = Crossing.false_alarm(:photon)

test "an empty crossing isn't an event, and a dull one is rejected" {
  expect fed([:empty, :dull, :empty, jet]).tally == Tally { recorded: 1, rejected: 1 }
}

test "each trigger's prescale counts only its own firings" {
  detector = fed([jet, noise, jet, noise, jet, jet], prescale: 3)
  expect detector.waiting() == [jet, noise, jet]
  expect detector.tally == Tally { recorded: 3, skipped: 3 }
  expect detector.firings(:jet) == 4 and detector.passes(:jet) == 2
}

test "a full buffer loses what the prescale lets through, and that time is dead" {
  detector = fed(List.filled(28, jet), prescale: 2)
  expect detector.tally == Tally { recorded: 12, skipped: 14, lost: 2 }
  expect detector.dead_ticks == 5 and detector.passes(:jet) == 14
}

test "the readout writes the oldest event first, at its own rate" {
  expect fed([jet, noise, :empty, :empty, :empty], readout_rate: 100).waiting() == [jet, noise]
  expect fed([jet, noise, :empty, :empty, :empty, :empty], readout_rate: 100).waiting() == [noise]
  expect fed(List.filled(600, jet), readout_rate: 40).written == 40
}

test "only Soft events that are recorded count for calibration" {
  expect fed([jet] + List.filled(20, Crossing.collision(:soft))).calibration() == 11
}
