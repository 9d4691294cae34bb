// Which lines name a paper's author.

test "a paper has exactly one author" {
  expect complaints(
    read("p", each("", "Author:", `{claim a: x} Author: Jon`, "\{claim a:\nAuthor: Jon}"))
  ) == [`1: the paper needs a line such as "Author: Ane Etxeberria"`]
  expect complaints(by_ane("\{claim a: x}\nAuthor: Jon"))
    == [`3: a paper has just one "Author:" line`]
}

test "a second author isn't overlooked" {
  first = each("Author: Ane\n\u{feff}", "Author: Ane\n\{claim a: x}\u{2028}", "Author:\nAne\n")
  paper = read("p", "{first}Author: Jon\n\{claim b: y}")
  expect complaints(paper).any(complaint => complaint.ends_with(`just one "Author:" line`))
}

table Padding | text: Str {
  nothing     | ""
  space       | " "
  no_break    | "\u{a0}"
  byte_order  | "\u{feff}"
  zero_width  | " \u{200b} "
  direction   | "\u{200e}"
}

type Signer = ane | jon | nobody
type Row = prose | mark | signed(Signer, before: Padding, after: Padding)

fn Row.typed(self) -> Text {
  match self {
    :prose => "The author: Miren."
    :mark => `{claim a: x}`
    :signed(:nobody, before, after) => "{before.text}Author:{after.text}"
    :signed(signer, before, after) => "{before.text}Author{after.text}: {signer.name}"
  }
}

test "a paper is accepted exactly when a reader would see one Author line, with a name" (
  drawn: List<(Row, Break)>,
) {
  // Each beginning of the paper is tried, since a long one nearly always has several authors.
  var text = "", signers = List<Signer>()
  for (row, ending) in drawn {
    text.add(row.typed() + ending.text)
    if row is :signed(signer, _, _) { signers.push(signer) }

    paper = read("p", text)
    if signers is [only] and only != :nobody {
      expect paper.mistakes.is_empty() and paper.author == only.name
    } else {
      expect not paper.mistakes.is_empty()
    }
  }
}
