// How a variety's letter is drawn.

// Each letter has a color of its own, and neighbours in the alphabet are far apart on the wheel.
fn hue(letter: Str) -> Int { Int(letter.bytes.first() else 0) * 137 % 360 }

pub view LetterTag(letter: Str) {
  <span class="letter" style.--hue="{hue(letter)}">{letter}</span>
}
