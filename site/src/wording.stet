// How figures are written.
must not panic

// A figure that's kept as a whole number of tenths, such as "74.9" for 749.
pub fn tenths(figure: Int) -> Text { (F64(figure) / 10.0).to_fixed(1) }

expect [0, 5, 749, 1000].map(tenths) == ["0.0", "0.5", "74.9", "100.0"]

// Names in a sentence, such as "Soft, Jet and Muon".
pub fn listed(names: [Text]) -> Text {
  if names.size < 2 { return names.join("") }
  "{names[..names.size - 1].join(", ")} and {names[names.size - 1]}"
}
