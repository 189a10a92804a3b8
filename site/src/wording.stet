// Phrases that several screens use.
import time
import ../../src/households { Grower, Progress }
import ../../src/ranking { Question }

pub table title(question: Question) -> Str {
  :yield => "Yield"
  :taste => "Taste"
}

pub table prompt(question: Question) -> Str {
  :yield => "Over the whole harvest, which gave you the most, and which the least?"
  :taste => "Cooked the same way, which did your household like most, and which least?"
}

pub const answers_warning = "After the trial closes, someone who knows your three letters may be "
  + "able to work out your answers from the results."

const months: List<Text> = [
  "January", "February", "March", "April", "May", "June",
  "July", "August", "September", "October", "November", "December",
]

// The day comes first, as it does in Kenya, even on a phone that's set to American English.
pub fn day(date: time.Date) -> Text { "{date.day} {months[date.month - 1]} {date.year}" }

// Paper households can share a name, so their card tells them apart.
pub fn household(grower: Grower) -> Text {
  if grower.card is some(number) { "{grower.name} (card {number})" } else { grower.name }
}

pub fn owes_answer(progress: Progress) -> Bool { progress is not :answered | :failed }
