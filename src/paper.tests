// Reading a whole paper. The tests of paper's other parts can use this file's helpers too.
import server/scenarios { CommandResult }
import ./commands { File, run }

fn by_ane(body: Str) -> Paper { read("ane.txt", "Author: Ane\n{body}") }

fn complaints(paper: Paper) -> List<Text> {
  paper.mistakes.map(mistake => "{mistake.line}: {mistake.message}")
}

// Every way to end a line.
table Break | text: Str {
  unix      | "\n"
  windows   | "\r\n"
  old_mac   | "\r"
  tab       | "\u{b}"
  page      | "\u{c}"
  next_line | "\u{85}"
  line      | "\u{2028}"
  paragraph | "\u{2029}"
}

test "a mark is found in the middle of prose, and may span lines" {
  paper = by_ane(
    "Kaixo.\nI think \{proposal buy needs cheap,\n sound against lease: we  should\n buy: now.} So."
  )
  expect paper.mistakes.is_empty()
  expect paper.marks == [
    Mark {
      name: "buy",
      file: "ane.txt",
      line: 3,
      author: "Ane",
      kind: :proposal,
      words: "we should buy: now.",
      premises: ["cheap", "sound"],
      targets: ["lease"],
    },
  ]
}

test "an escaped brace is plain text, and so is any other backslash" {
  paper = by_ane(`\{not a mark\} {claim a: See \{3\} in C:\plans [sic].}`)
  expect paper.mistakes.is_empty()
  expect paper.marks.map(mark => mark.words) == [`See {3} in C:\plans [sic].`]
}

test "any line ending will do, and the author may sign at the end" {
  ending = each("\n", "\r\n", "\r")
  paper =
    read("p", "\u{feff}Title{ending}\{claim a: x}{ending}{ending}  AUTHOR:  Jon  Agirre{ending}")
  expect paper.mistakes.is_empty()
  expect paper.marks[0].line == 2 and paper.marks[0].author == "Jon Agirre"
}

test "a mark in square brackets is prose, and only the count shows it" with scenarios {
  lines = [
    `Notes \{draft\}`,
    `[proposal buy: Buy the press.]`,
    `{Claim Price: See \{3\}`,
    `  for the price.}`,
    "",
    "AUTHOR:  Miren  Zubiaurre",
  ]
  files = [File { name: "miren.txt", contents: lines.join("\r\n") + "\r\n" }]

  expect run(files) == CommandResult {
    stdout: """
      AGENDA

      miren.txt: Miren Zubiaurre, 1 mark
      Statements: 1 standing, 0 defeated, 0 in dispute


      PROPOSALS
      ---------
      None is marked.


      OPEN DISAGREEMENTS
      ------------------
      None.


      OTHER STATEMENTS: STANDING
      --------------------------

      price (claim): standing
        “See \{3} for the price.”
        — Miren Zubiaurre, miren.txt:3

      """,
  }
}

test "every mistake is reported at its line, and reading goes on" {
  paper = by_ane(
    [
      `{claim a}`,
      `{objecton a against b: x}`,
      `{: x}`,
      `{claim: x}`,
      `{objection against b: x}`,
      `{objection a agaisnt b: x}`,
      `{claim a needs against b: x}`,
      `{rebuttal a needs b: x}`,
      `{claim a:  }`,
      `objection a against b: x}`,
      `{claim a: x`,
      `{claim fine: x}`,
      `{claim a: x`,
    ].join("\n")
  )
  expect paper.marks.map(mark => mark.name) == ["fine"]
  expect complaints(paper) == [
    `2: a mark needs a colon before the author's words`,
    `3: a mark begins with proposal, claim, objection or rebuttal, or with withdraw`,
    `4: a mark begins with proposal, claim, objection or rebuttal, or with withdraw`,
    `5: this claim needs a name`,
    `6: this objection needs a name`,
    `7: expected "needs", "against" or a colon after a, but found "agaisnt"`,
    `8: expected a name after "needs"`,
    `9: a has to say what it's against, as in "against NAME"`,
    `10: a has no words after its colon`,
    `11: this } closes no mark. For a plain brace, write \}`,
    `12: this mark isn't closed by a }. For a plain brace, write \{`,
    `14: this mark isn't closed by a }. For a plain brace, write \{`,
  ]
}

table Piece | text: Str {
  open      | `{`
  close     | `}`
  heading   | `{objection a against b:`
  word      | " eñe "
  keyword   | " needs "
  colon     | ":"
  author    | "Author:"
  newline   | "\n"
}

test "every opening brace gives a mark or a mistake" (pieces: List<Piece>) {
  text = pieces.map(piece => piece.text).join("")
  paper = by_ane(text)
  expect paper.marks.size + paper.mistakes.size >= text.count(`{`)
  if paper.mistakes.is_empty() { expect paper.marks.size == text.count(`}`) }
}

test "any words come back as they were written" (words: Text) {
  escaped = words.replace(`{`, `\{`).replace(`}`, `\}`)
  paper = by_ane("\{claim a: «{escaped}»}")
  expect paper.mistakes.is_empty()
  expect unicode.words(paper.marks[0].words) == unicode.words("«{words}»")
}
