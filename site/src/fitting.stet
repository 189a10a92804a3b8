// Fits what someone typed into its share of a printed card. A page can't measure what it will
// print, so this guesses a size, and style.css cuts short whatever is still too long.

const smallest_points = 7

// A share is `width` points wide, and holds this many `lines` of text at its usual size in
// `points`.
pub data Share { width: Int, lines: Int, points: Int }

fn Share.lines_at(self, size: Int) -> Int { @lines * @points / size }

pub view Fitted(text: Str, share: Share) {
  live size = size_for(text, share)

  <span class="fitted" style.--size="{@size}pt" style.--lines="{share.lines_at(@size)}">
    {text}
  </span>
}

fn size_for(text: Str, share: Share) -> Int {
  paragraphs = text.lines().map(line => line.split(' ').list().map(word => width_of(word)))
  for size in reverse smallest_points..=share.points {
    needed = paragraphs.sum(words => lines_for(words, 100 * share.width / size))
    if needed <= share.lines_at(size) { return size }
  }

  smallest_points
}

// Words wrap whole, and only one that's longer than a line is broken.
fn lines_for(words: [Int], room: Int) -> Int {
  var lines = 1, used = 0
  for word in words {
    if used > 0 and used + word > room { (lines, used) = (lines + 1, 0) }
    lines += word / room
    used += word % room + space
  }

  lines
}

const space = 30

// In hundredths of the text's size. It's generous, since text that's guessed too narrow may be cut.
fn width_of(word: Str) -> Int {
  var width = 0
  for char in word.chars {
    width += match char {
      'M' | 'W' | 'm' | 'w' | '@' | '%' => 100
      'A'..='Z' => 75
      '!'..='~' => 55
      else => 130
    }
  }

  width
}

expect size_for("Water each sack every morning. ".repeat(32), Share {
  width: 527,
  lines: 21,
  points: 11,
}) == 11

expect size_for("W\n".repeat(11) + "W".repeat(978), Share { width: 527, lines: 21, points: 11 })
  == 8
