// Whether a name would show as anything. The saved types can't ask for this, since rows from
// earlier releases may not have it, so State.rules asks it of whatever is newly saved.
import unicode

pub fn can_be_seen(text: Str) -> Bool { not unicode.trim_where(text, is_unseen).is_empty() }

fn is_unseen(char: Char) -> Bool {
  char.is_space()
    or unicode.is_default_ignorable(char)
    or unicode.category(char) is :control | :format
    or char is '\u{2800}' | '\u{1d159}'  // Braille's blank, and music's empty notehead
}
