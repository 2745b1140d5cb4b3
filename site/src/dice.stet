// Dice with no memory. A roll depends only on its seed and its index, so any moment of a night can
// be looked up by itself, in any order, and is the same in every browser.

// A number from 0 up to, but not including, `sides`.
pub fn roll(seed: Int, index: Int, sides: Int) -> Int {
  require sides > 0

  Int(scramble(u32.wrap(index) ^ scramble(u32.wrap(seed)))) % sides
}

// This is the last step of MurmurHash3.
fn scramble(word: u32) -> u32 {
  first = (word ^ (word >> 16)) *% 0x85eb_ca6b
  second = (first ^ (first >> 13)) *% 0xc2b2_ae35
  second ^ (second >> 16)
}

test "each side comes up about as often as the others" {
  rolls = List.filled_by(60_000, index => roll(7, index, 6))
  for side in 0..6 {
    expect 9_700 < rolls.count(rolled => rolled == side) < 10_300
  }
}
