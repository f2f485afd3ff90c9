// Reads a file of accepted changes. Its lines are never parsed: each is only compared with the
// lines that would accept a real change, so a slip can't accept another.

pub data Line { number: Int, text: Text }

const margin = ascii_set(" \t")

// Returns the lines that aren't blank or comments.
pub fn read(contents: Str) -> List<Line> {
  var lines = List<Line>()
  for at, written in contents.lines() {
    text = written.trim_chars(margin)
    if not text.is_empty() and not text.starts_with("#") {
      lines.push(Line { number: at + 1, text })
    }
  }

  lines
}
