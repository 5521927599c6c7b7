// The lines of a guides file or a dance file. They end in LF, CR LF or CR, and `#` starts a
// comment.

// Lines are numbered from 1, and their text has no comment.
pub data Line { number: Int, text: Text }

// Leaves out those that are blank, or only a comment.
pub fn with_content(text: Str) -> List<Line> {
  var found = List<Line>()
  for index, line in text.replace("\r\n", "\n").replace("\r", "\n").lines() {
    (content, _) = line.cut('#')
    if not content.is_blank() { found.push(Line { number: index + 1, text: content }) }
  }

  found
}
