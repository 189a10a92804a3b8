// Phrases that several screens use.
import time
import ../../src/households { Grower }
import ../../src/ranking { Question }

pub table title(question: Question) -> Str {
  :yield => "Yield"
  :taste => "Taste"
}

pub table prompt(question: Question) -> Str {
  :yield => "Over the whole harvest, which gave you the most, and which the least?"
  :taste => "Cooked the same way, which did your household like most, and which least?"
}

pub const answers_warning = "After the trial closes, someone who knows your three letters may be "
  + "able to work out your answers from the results."

const months: List<Text> = [
  "January", "February", "March", "April", "May", "June",
  "July", "August", "September", "October", "November", "December",
]

// The day comes first, as it does in Kenya, even on a phone that's set to American English.
pub fn day(date: time.Date) -> Text { "{date.day} {months[date.month - 1]} {date.year}" }

// Paper households can share a name, so their card tells them apart.
pub fn household(grower: Grower) -> Text {
  if grower.card is some(number) { "{grower.name} (card {number})" } else { grower.name }
}

pub fn ordinal(place: Int) -> Text { "{place}{suffix(place % 100 / 10, place % 10)}" }

table suffix(tens: Int, units: Int) -> Str {
  1 | _ => "th"
  _ | 1 => "st"
  _ | 2 => "nd"
  _ | 3 => "rd"
  _ | _ => "th"
}

expect [1, 2, 3, 4, 11, 12, 13, 21, 22, 23].map(ordinal).join(" ")
  == "1st 2nd 3rd 4th 11th 12th 13th 21st 22nd 23rd"
