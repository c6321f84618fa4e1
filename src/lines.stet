// What the vocabulary and the answers have in common: indented lines, comments, and mistakes that
// are reported with their line's number.
import unicode

// `content` has no spaces at either end.
pub data Line { number: Int, indent: Text, content: Text }

pub data Mistake { line_number: Int, message: Text }

pub fn Mistake.new<Problem: Shown>(line_number: Int, problem: Problem) -> Mistake {
  Mistake { line_number, message: "{problem}" }
}

pub const odd_space = "indent with tabs or ordinary spaces"

const indentation = ascii_set(" \t")

// Hands over each line that isn't blank or a comment, in order, and fails at the first mistake.
pub fn read<Problem: Shown>(text: Str, handle: fn(Line) fails Problem) {
  // `lines` drops a byte order mark at the start of the text.
  for index, line in text.lines() {
    number = index + 1
    content = unicode.trim(line)
    if content.is_empty() or content == "#" or content.starts_with("# ") { continue }
    indent = line[..line.skip(0, indentation)]
    if not line[indent.size..].starts_with(content) { fail Mistake(number, odd_space) }
    handle(Line { number, indent, content }) catch problem { fail Mistake(number, problem) }
  }
}
