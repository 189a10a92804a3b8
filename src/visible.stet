// Whether a name would show as anything. The saved types can't ask for this, since rows from
// earlier releases may not have it, so State.rules asks it of whatever is newly saved.
import calls
import json { Json }
import unicode
import ./state { ShortText, UserName }

pub fn check_filled_in(text: Str, field: Literal) {
  if not can_be_seen(text) { fail calls.invalid(blank_text, field: field) }
}

pub fn check_user_name(name: Str) {
  if not can_be_seen(name) { fail calls.invalid(blank_name, field: "name") }
}

const blank_text = refusal_of_blank<ShortText>()
const blank_name = refusal_of_blank<UserName>()

// Invisible text is refused in the words that its type has for a blank. A `where` can't take those
// from a constant, so the constants get them from the type, as the program is built.
fn refusal_of_blank<T: Json + Owned>() -> Text {
  _ = json.decode<T>(`""`) catch refusal { return "{refusal.reason}" }
  panic("the type refuses a blank")
}

pub fn can_be_seen(text: Str) -> Bool { text.chars.any(char => not is_unseen(char)) }

pub fn is_unseen(char: Char) -> Bool {
  char.is_space()
    or unicode.is_default_ignorable(char)
    or unicode.category(char) is :control | :format
    or char is '\u{2800}' | '\u{1d159}'  // Braille's blank, and music's empty notehead
    or char is '\u{fffc}'                // what stands in for a picture in copied text
}
