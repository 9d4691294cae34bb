// Which marks are quotations, and how their > signs are taken out.

fn names_of(marks: [Mark]) -> List<Name> { marks.map(mark => mark.name) }

test "a quotation is read without its leading signs, and isn't the author's mark" {
  paper = by_ane(
    [
      `> > Jon says {objection dear needs`,
      `>> loan against buy:> 6% is`,
      `>`,
      "\t>too much, as costs > income.} \{withdraw",
      `  > rust: Fine.}`,
      `{claim loan: Yes.}`,
    ].join("\n")
  )
  expect paper.mistakes.is_empty() and paper.withdrawals.is_empty()
  expect paper.marks.map(mark => mark.place()) == ["ane.txt:7"]
  expect paper.quoted_withdrawals.map(each => each.names) == [["rust"]]
  expect paper.quoted_marks == [
    Mark {
      name: "dear",
      file: "ane.txt",
      line: 2,
      author: "",
      kind: :objection,
      words: "> 6% is too much, as costs > income.",
      premises: ["loan"],
      targets: ["buy"],
    },
  ]
}

test "a file may begin with a quoted line, and a quoted Author line is prose" {
  paper = read("p", "{each("", " ", "\u{feff}")}> \{claim a: x}\n> Author: Jon\nAuthor: Ane")
  expect paper.mistakes.is_empty() and paper.author == "Ane"
  expect paper.marks.is_empty() and names_of(paper.quoted_marks) == ["a"]
}

test "only the line that a mark opens on says whether it's a quotation" {
  paper =
    by_ane("> \{claim a: x\ny} > \{claim b: x\n> y} \{claim c: x}\n\{claim d: x}> \{claim e: x}")
  expect paper.marks.map(mark => "{mark.name}: {mark.words}") == ["b: x > y", "d: x", "e: x"]
  expect paper.quoted_marks.map(mark => "{mark.name}: {mark.words}") == ["a: x y", "c: x"]
}

test "a quotation that can't be read is a mistake, as is half of one" {
  expect complaints(by_ane("> can pour.}\n> \{claim a:\n> }\n> \{claim b: The\n\{claim c: x}")) == [
    `2: this } closes no mark. For a plain brace, write \}`,
    `3: a has no words after its colon`,
    `5: this mark isn't closed by a }. For a plain brace, write \{`,
  ]
}

table Margin | text: Str           | is_quoted: Bool {
  nothing    | ""                  | false
  indented   | " \t"               | false
  prose      | "So > "             | false
  brace      | `\{> `              | false
  no_break   | "\u{a0}> "          | true
  invisible  | "\u{200b}\u{feff}>" | true
  one        | ">"                 | true
  two        | ">> "               | true
  spaced     | " \t> > "           | true
}

test "a mark is a quotation exactly when it comes after a leading > on its line" (
  rows: List<(Margin, List<Bool>, Break)>,
) {
  var text = "", line = 2, own = List<(Name, Int)>(), quoted = List<(Name, Int)>()
  var is_quoted = false
  for (margin, marks, ending) in rows {
    text.add(margin.text)
    is_quoted = is_quoted or margin.is_quoted
    for is_followed_by_sign in marks {
      name = "s{own.size + quoted.size}"
      text.add("\{claim {name}: x}{if is_followed_by_sign { ">" } else { "" }}")
      if is_quoted { quoted.push((name, line)) } else { own.push((name, line)) }
    }

    text.add(" {ending.text}")  // The space keeps a CR from joining the next line's LF.
    if ending is :unix | :windows | :old_mac {
      line += 1
      is_quoted = false
    }
  }

  paper = by_ane(text)
  expect paper.mistakes.is_empty()
  expect paper.marks.map(mark => (mark.name, mark.line)) == own
  expect paper.quoted_marks.map(mark => (mark.name, mark.line)) == quoted
}
