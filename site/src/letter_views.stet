// How a variety's letter is drawn.
import icons { Icon }
import ../../src/growing { Variety }

// Each letter has a color of its own, and neighbours in the alphabet are far apart on the wheel.
fn hue(letter: Str) -> Int { Int(letter.bytes.first() else 0) * 7 % 26 * 360 / 26 }

pub view LetterTag(letter: Str) {
  <span class="letter" style.--hue="{hue(letter)}">{letter}</span>
}

// A letter, and its name if that's known.
pub view VarietyLabel(letter: Str, varieties: List<Variety>) {
  <span class="variety">
    <LetterTag letter={letter}/>
    if varieties.first_where(it => it.letter == letter)?.name is some(name) {
      <span class="name">{name}</span>
    }
  </span>
}

// A seed packet, for a list that has the class `packets`.
pub view Packet(letter: Str, caption: Str) {
  <li class="packet" style.--hue="{hue(letter)}">
    <Icon name={icons.sprout}/>
    <strong>{letter}</strong>
    <span>{caption}</span>
  </li>
}
