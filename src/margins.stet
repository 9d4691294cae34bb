// Finds the lines that are quoted with >, and takes those signs out of a quotation.
part of paper

// These begin a new line for a reader, though line numbers don't count them. They don't end a
// quoted line, since whoever quoted it may not have put a > after them.
fn is_soft_break(c: Char) -> Bool { c is '\u{b}' | '\u{c}' | '\u{85}' | '\u{2028}' | '\u{2029}' }

fn split_lines(text: Str) -> List<Str> {
  unicode.split_where(text, c => c == '\n' or is_soft_break(c))
}

// Splits off the > signs that a line begins with, and whatever can't be seen among them.
fn split_margin(line: Str) -> (Str, Str) { unicode.split_prefix_where(line, c => fits_margin(c)) }

fn is_quoted_line(line: Str) -> Bool { split_margin(line).0.has('>') }

fn ends_on_quoted_line(text: Str, starts_quoted: Bool) -> Bool {
  if not starts_quoted and not text.has('>') { return false }  // Most prose needn't be split.
  if text.cut_last('\n') is (_, some(last)) {
    return split_lines(last).any(row => is_quoted_line(row))
  }

  starts_quoted or split_lines(text)[1..].any(row => is_quoted_line(row))
}

// The first line begins after the brace, so it has no leading signs.
fn without_quote_signs(inside: Str) -> Text {
  var lines = split_lines(inside)
  for at in 1..lines.size { lines[at] = split_margin(lines[at]).1 }
  lines.join("\n")
}
