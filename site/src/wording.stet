// How figures and lists are written.
must not panic

import ./night { Crossing }

// A figure that's kept as a whole number of tenths, such as "74.9" for 749.
pub fn tenths(figure: Int) -> Text { (F64(figure) / 10.0).to_fixed(1) }

expect [0, 5, 749, 1000].map(tenths) == ["0.0", "0.5", "74.9", "100.0"]

// Names in a sentence, such as "Soft, Jet and Muon".
pub fn listed(names: [Text]) -> Text {
  if names.size < 2 { return names.join("") }
  "{names[..names.size - 1].join(", ")} and {names[names.size - 1]}"
}

// What's in a buffer, commonest first, such as "9 noise, 2 Jet, 1 Soft".
pub fn buffer_contents(waiting: [Crossing]) -> Text {
  var counts = Map<Text, Int>()
  for crossing in waiting {
    kind = if crossing is :collision(trigger) { trigger.label } else { "noise" }
    counts.get_or_insert(kind, 0) += 1
  }

  kinds = counts.map((kind, count) => (count, kind)).sorted_by(((count, _)) => -count)
  kinds.map(((count, kind)) => "{count} {kind}").join(", ")
}

expect buffer_contents([:collision(:jet), :false_alarm(:jet), :false_alarm(:jet)])
  == "2 noise, 1 Jet"
