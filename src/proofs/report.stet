// Why a line stays a line when more text is added.
part of report

proof fn keeps_line(before: [u8], text: [u8], after: [u8], line: [u8]) {
  require has_line(text, line), before.is_empty() or before[before.size - 1] == '\n'
  claim has_line(before + text + after, line)
}

proof fn last_line(text: [u8], line: [u8]) {
  require line.size > 0, text.is_empty() or text[text.size - 1] == '\n'
  claim has_line(text + line, line)
}
