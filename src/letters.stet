// The codes that stand for varieties while a trial is blind.

pub type Letter = Text where it.size == 1 and 'A' <= it[0] <= 'Z', "Choose a letter."

pub const alphabet: List<Letter> = [
  "A", "B", "C", "D", "E", "F", "G", "H", "I", "J", "K", "L", "M",
  "N", "O", "P", "Q", "R", "S", "T", "U", "V", "W", "X", "Y", "Z",
]
