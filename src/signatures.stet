// Finds a paper's "Author:" line, and checks that it has just one.
part of paper

// An "Author:" line.
data Signature { line: Int, name: Text }

fn find_signatures(
  prose: Str,
  first_line: Int,
  starts_line: Bool,
  starts_quoted: Bool,
) -> List<Signature> {
  var found = List<Signature>()
  for index, line in prose.lines() {
    if index == 0 and starts_quoted { continue }
    for at, row in unicode.split_where(line, c => is_soft_break(c)) {
      if index == 0 and at == 0 and not starts_line { continue }
      if is_quoted_line(row) { break }
      (label, some(name)) = row.cut(':') else continue
      if unicode.name_key(visible(label)) == "author" {
        found.push(Signature { line: first_line + index, name: single_spaced(name) })
      }
    }
  }

  found
}

// A second "Author:" line is refused, or words could be put in the wrong mouth.
fn Paper.sign(edit self, signatures: [Signature]) {
  claim @mistakes.size > 0 or (signatures is [only] and @author == only.name and @author.size > 0)

  if signatures.first() is some(first) and not looks_blank(first.name) {
    @author = first.name
  } else {
    @report(1, `the paper needs a line such as "Author: Ane Etxeberria"`)
  }

  for at in 1..signatures.size {
    @report(signatures[at].line, `a paper has just one "Author:" line`)
  }
}
