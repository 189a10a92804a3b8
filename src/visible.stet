// Whether a name would show as anything. The saved types can't ask for this, since rows from
// earlier releases may not have it, so State.rules asks it of whatever is newly saved.
import calls
import unicode

// These two refuse text in the words that ShortText and UserName have for a blank.
pub fn check_filled_in(text: Str, field: Literal) {
  if not can_be_seen(text) {
    fail calls.invalid("Fill this in, with up to 80 characters.", field: field)
  }
}

pub fn check_user_name(name: Str) {
  if not can_be_seen(name) {
    fail calls.invalid("Enter a name of up to 100 characters.", field: "name")
  }
}

pub fn can_be_seen(text: Str) -> Bool { text.chars.any(char => not is_unseen(char)) }

pub fn is_unseen(char: Char) -> Bool {
  char.is_space()
    or unicode.is_default_ignorable(char)
    or unicode.category(char) is :control | :format
    or char is '\u{2800}' | '\u{1d159}'  // Braille's blank, and music's empty notehead
    or char is '\u{fffc}'                // what stands in for a picture in copied text
}
