// Fits what someone typed into its share of a printed card. A page can't measure what it will
// print, so this guesses a size, and style.css cuts short whatever is still too long.

const smallest_points = 7

// The share is `width` points wide, and holds this many `lines` of text at its usual size in
// `points`.
pub view Fitted(text: Str, width: Int, lines: Int, points: Int) {
  live size = size_for(text, width, lines, points)

  <span class="fitted" style.--size="{@size}pt" style.--lines="{lines * points / @size}">
    {text}
  </span>
}

fn size_for(text: Str, width: Int, lines: Int, points: Int) -> Int {
  paragraphs = text.lines().map(line => line.split(' ').list().map(word => width_of(word)))
  for size in reverse smallest_points..=points {
    needed = paragraphs.sum(words => lines_for(words, 100 * width / size))
    if needed <= lines * points / size { return size }
  }

  smallest_points
}

// Words wrap whole, and only one that's longer than a line is broken.
fn lines_for(words: [Int], room: Int) -> Int {
  var lines = 1, used = 0
  for word in words {
    if used > 0 and used + word > room { (lines, used) = (lines + 1, 0) }
    lines += word / room
    used += word % room + space
  }

  lines
}

const space = 30

// In hundredths of the text's size. It's generous, since text that's guessed too narrow may be cut.
fn width_of(word: Str) -> Int {
  var width = 0
  for char in word.chars {
    width += match char {
      'M' | 'W' | 'm' | 'w' | '@' | '%' => 100
      'A'..='Z' => 75
      '!'..='~' => 55
      else => 130
    }
  }

  width
}

expect size_for("Water each sack every morning. ".repeat(32), 527, 21, 11) == 11
expect size_for("W\n".repeat(11) + "W".repeat(978), 527, 21, 11) == 8
