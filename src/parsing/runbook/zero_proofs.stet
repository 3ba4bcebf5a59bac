// Proves that a zero byte in a runbook is in one of its lines, where `Reader.add_line` refuses it.
part of runbook_file

// A zero byte can't be lost between the lines, or with the byte-order mark.
proof fn lines_keep_zeros(source: [u8]) {
  claim if source.has(0) {
    any line in lines_of(source) { line.has(0) }
  }

  replace_keeps_zeros(unmarked(source), "\r\n")
  replace_keeps_zeros(unmarked(source).replace("\r\n", "\n"), "\r")
  line_list_keeps_zeros(unmarked(unmarked(source).replace("\r\n", "\n").replace("\r", "\n")))
}

proof fn replace_keeps_zeros(text: [u8], ending: [u8]) {
  require not ending.has(0)
  claim if text.has(0) { text.replace(ending, "\n").has(0) }
}

proof fn line_list_keeps_zeros(text: [u8]) {
  claim if text.has(0) {
    any line in text.line_list() { line.has(0) }
  }
}
