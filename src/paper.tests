import server/scenarios { CommandResult }
import ./commands { File, refused, run, signed }

fn by_ane(body: Str) -> Paper { read("ane.txt", "Author: Ane\n{body}") }

fn complaints(paper: Paper) -> List<Text> {
  paper.mistakes.map(mistake => "{mistake.line}: {mistake.message}")
}

test "a mark is found in the middle of prose, and may span lines" {
  paper = by_ane(
    "Kaixo.\nI think \{proposal buy needs cheap,\n sound against lease: we  should\n buy: now.} So."
  )
  expect paper.mistakes.is_empty()
  expect paper.marks == [
    Mark {
      name: "buy",
      file: "ane.txt",
      line: 3,
      author: "Ane",
      kind: :proposal,
      words: "we should buy: now.",
      premises: ["cheap", "sound"],
      targets: ["lease"],
    },
  ]
}

test "names and keywords ignore case, and how an accent was typed" {
  mark = by_ane("\{Objection In\u{303}aki AGAINST IÑAKI Needs b against c: Ez, Iñaki.}").marks[0]
  expect mark.name == "iñaki" and mark.targets == ["iñaki", "c"] and mark.premises == ["b"]
  expect mark.words == "Ez, Iñaki."
}

test "in a member's own mark, a hyphen only joins names at the end of a line" {
  paper = by_ane("\{claim a-\nneeds b- c-\nd, e-\n, f: Second-\nhand.}\n\{claim g- h: x}")
  expect paper.marks.map(mark => (mark.name, mark.premises, mark.words))
    == [("a-", ["b-", "c-d", "e-", "f"], "Second- hand.")]
  expect complaints(paper) == [`7: expected "needs", "against" or a colon after g-, but found "h"`]
}

test "an escaped brace is plain text, and so is any other backslash" {
  paper = by_ane(`\{not a mark\} {claim a: See \{3\} in C:\plans [sic].}`)
  expect paper.mistakes.is_empty()
  expect paper.marks.map(mark => mark.words) == [`See {3} in C:\plans [sic].`]
}

test "any line ending will do, and the author may sign at the end" {
  ending = each("\n", "\r\n", "\r")
  paper =
    read("p", "\u{feff}Title{ending}\{claim a: x}{ending}{ending}  AUTHOR:  Jon  Agirre{ending}")
  expect paper.mistakes.is_empty()
  expect paper.marks[0].line == 2 and paper.marks[0].author == "Jon Agirre"
}

test "a mark in square brackets is prose, and only the count shows it" with scenarios {
  lines = [
    `Notes \{draft\}`,
    `[proposal buy: Buy the press.]`,
    `{Claim Price: See \{3\}`,
    `  for the price.}`,
    "",
    "AUTHOR:  Miren  Zubiaurre",
  ]
  files = [File { name: "miren.txt", contents: lines.join("\r\n") + "\r\n" }]

  expect run(files) == CommandResult {
    stdout: """
      AGENDA

      miren.txt: Miren Zubiaurre, 1 mark
      Statements: 1 standing, 0 defeated, 0 in dispute


      PROPOSALS
      ---------
      None is marked.


      OPEN DISAGREEMENTS
      ------------------
      None.


      OTHER STATEMENTS: STANDING
      --------------------------

      price (claim): standing
        “See \{3} for the price.”
        — Miren Zubiaurre, miren.txt:3

      """,
  }
}

test "a paper has exactly one author" {
  expect complaints(
    read("p", each("", "Author:", `{claim a: x} Author: Jon`, "\{claim a:\nAuthor: Jon}"))
  ) == [`1: the paper needs a line such as "Author: Ane Etxeberria"`]
  expect complaints(by_ane("\{claim a: x}\nAuthor: Jon"))
    == [`3: a paper has just one "Author:" line`]
}

test "a second author isn't overlooked" {
  first = each("Author: Ane\n\u{feff}", "Author: Ane\n\{claim a: x}\u{2028}", "Author:\nAne\n")
  paper = read("p", "{first}Author: Jon\n\{claim b: y}")
  expect complaints(paper).any(complaint => complaint.ends_with(`just one "Author:" line`))
}

test "words that can't be seen are no words" {
  expect complaints(by_ane("\{claim a: \u{200b} \u{ad}}")) == ["2: a has no words after its colon"]
}

test "every mistake is reported at its line, and reading goes on" {
  paper = by_ane(
    [
      `{claim a}`,
      `{objecton a against b: x}`,
      `{: x}`,
      `{claim: x}`,
      `{objection against b: x}`,
      `{objection a agaisnt b: x}`,
      `{claim a needs against b: x}`,
      `{rebuttal a needs b: x}`,
      `{claim a:  }`,
      `objection a against b: x}`,
      `{claim a: x`,
      `{claim fine: x}`,
      `{claim a: x`,
    ].join("\n")
  )
  expect paper.marks.map(mark => mark.name) == ["fine"]
  expect complaints(paper) == [
    `2: a mark needs a colon before the author's words`,
    `3: a mark begins with proposal, claim, objection or rebuttal, or with withdraw`,
    `4: a mark begins with proposal, claim, objection or rebuttal, or with withdraw`,
    `5: this claim needs a name`,
    `6: this objection needs a name`,
    `7: expected "needs", "against" or a colon after a, but found "agaisnt"`,
    `8: expected a name after "needs"`,
    `9: a has to say what it's against, as in "against NAME"`,
    `10: a has no words after its colon`,
    `11: this } closes no mark. For a plain brace, write \}`,
    `12: this mark isn't closed by a }. For a plain brace, write \{`,
    `14: this mark isn't closed by a }. For a plain brace, write \{`,
  ]
}

test "a withdrawal names statements, and isn't one" {
  paper = by_ane("\{claim withdraw: x} So \{WITHDRAW Glut,\n withdraw : Ane  is right: it sells.}")
  expect paper.mistakes.is_empty() and paper.marks.map(mark => mark.name) == ["withdraw"]
  expect paper.withdrawals == [
    Withdrawal {
      file: "ane.txt",
      line: 2,
      author: "Ane",
      words: "Ane is right: it sells.",
      names: ["glut", "withdraw"],
    },
  ]
}

test "a withdrawal needs a name and words, and has no links" {
  (written, complaint) = each(
    (`{withdraw a}`, "a mark needs a colon before the author's words"),
    (`{withdraw ,: x}`, `expected a name after "withdraw"`),
    (`{withdraw a: }`, "this withdrawal has no words after its colon"),
    (`{withdraw a needs b: x}`, `a withdrawal has no links, so it can't have "needs"`),
    (`{withdraw against a: x}`, `a withdrawal has no links, so it can't have "against"`),
  )
  paper = by_ane(written)
  expect paper.withdrawals.is_empty() and complaints(paper) == ["2: {complaint}"]
}

table Piece | text: Str {
  open      | `{`
  close     | `}`
  heading   | `{objection a against b:`
  word      | " eñe "
  keyword   | " needs "
  colon     | ":"
  author    | "Author:"
  newline   | "\n"
}

test "every opening brace gives a mark or a mistake" (pieces: List<Piece>) {
  text = pieces.map(piece => piece.text).join("")
  paper = by_ane(text)
  expect paper.marks.size + paper.mistakes.size >= text.count(`{`)
  if paper.mistakes.is_empty() { expect paper.marks.size == text.count(`}`) }
}

test "any words come back as they were written" (words: Text) {
  escaped = words.replace(`{`, `\{`).replace(`}`, `\}`)
  paper = by_ane("\{claim a: «{escaped}»}")
  expect paper.mistakes.is_empty()
  expect unicode.words(paper.marks[0].words) == unicode.words("«{words}»")
}

table Gap  | text: Str | lines: Int {
  space    | " "       | 0
  tab      | "\t"      | 0
  no_break | "\u{a0}"  | 0
  unix     | " \n"     | 1
  windows  | "\r\n"    | 1
  old_mac  | "\r"      | 1
}

table Word  | typed: Str    | meant: Str {
  plain     | "Ez"          | "Ez"
  colon     | "at 9:30,"    | "at 9:30,"
  braces    | `\{sic\}`     | `{sic}`
  keyword   | "against"     | "against"
  signature | "Author: Jon" | "Author: Jon"
}

type Label = a | b | c
data Clause { is_against: Bool, first: Label, more: List<(Bool, Label)> }
data Draft { kind: Kind, name: Label, clauses: List<Clause>, words: List<Word>, gap: Gap }

fn Draft.typed(self) -> Text {
  var parts: List<Text> = [@kind.name, @name.name.upper_ascii()]
  for clause in @clauses {
    more = clause.more.map(((has_comma, label)) => (if has_comma { "," } else { " " }) + label.name)
    parts.push(if clause.is_against { "Against" } else { "needs" })
    parts.push(clause.first.name + more.join(""))
  }

  parts.push(":Bai")
  parts.extend(@words.map(word => "{word.typed}"))
  "\{{parts.join(@gap.text)}}"
}

fn Draft.linked(self, is_against: Bool) -> List<Text> {
  @clauses.filter(clause => clause.is_against == is_against).flat_map(clause => {
    var names: List<Text> = [clause.first.name]
    for (_, label) in clause.more { names.push(label.name) }
    names
  })
}

test "marks come back with their links, words and lines, however they're spaced" (
  drafts: List<Draft>,
) {
  var text = "", line = 2, expected = List<Mark>()
  for draft in drafts {
    text.add("So {draft.typed()}.{draft.gap.text}")
    targets = draft.linked(is_against: true)
    if draft.kind is :proposal | :claim or targets.size > 0 {
      expected.push(Mark {
        name: draft.name.name,
        file: "ane.txt",
        line,
        author: "Ane",
        kind: draft.kind,
        words: "Bai" + draft.words.map(word => " {word.meant}").join(""),
        premises: draft.linked(is_against: false),
        targets,
      })
    }

    line += draft.gap.lines * (3 + 2 * draft.clauses.size + draft.words.size)
  }

  paper = by_ane(text)
  expect paper.marks == expected
  expect paper.mistakes.size == drafts.size - expected.size
}

data TypedLink {
  is_against: Bool,
  first: Label,
  more: List<Label>,
  is_shouted: Bool,
  has_comma: Bool,
}

test "no link is lost to a colon that comes before it" (
  kind: Kind,
  kept: List<TypedLink>,
  first_lost: TypedLink,
  more_lost: List<TypedLink>,
  gap: Gap,
) {
  var text = "\{{kind.name} a"
  for at, link in kept + [first_lost] + more_lost {
    if at == kept.size { text.add(":") } else if link.has_comma { text.add(",") }
    keyword = if link.is_against { "against" } else { "nee\u{ad}ds" }
    text.add(gap.text + if link.is_shouted { keyword.upper_ascii() } else { keyword })
    text.add(gap.text + link.first.name)
    for name in link.more {
      text.add(",{if link.has_comma { gap.text } else { "" }}{name.name}")
    }
  }

  paper = by_ane("{text}: Bai.}")
  expect paper.marks.is_empty()
    and complaints(paper)
      == ["2: a has links among its words; move the links before the first colon, or reword it"]
}

test "a colon before the links gives no agenda" with scenarios {
  (name, mark) = each(
    ("dear", `{claim dear: against buy: Too dear.}`),
    ("dear", `{objection dear: against buy: Too dear.}`),
    ("rent", `{proposal rent: needs cash: Rent.}`),
    ("old", `{objection old against buy: Needs repair: the frame is bent.}`),
  )
  expect run([signed("Ane", [`{proposal buy: Buy the press.}`]), signed("Jon", [mark])]) == refused(
    "jon.txt:2: {name} has links among its words; "
      + "move the links before the first colon, or reword it"
  )
}

test "words that aren't links and then a colon are plain words" {
  words = each(
    "Against all advice: rent.",
    "Against a, b c: rent.",
    "Against, however: it's dear.",
    "Against: it's dear.",
    "Needs against b: none.",
    "Against b needs: none.",
    "It needs repair: the frame is bent.",
    "Needless cost: 900.",
    "Note: against b: it's dear.",
    "Needs repair.",
  )
  expect by_ane("\{claim a: {words}}").marks.map(mark => mark.words) == [words]
}

test "a link isn't lost to an early colon if its name is wrapped at a hyphen" {
  expect complaints(by_ane("\{claim a: against buy-\npress: Too dear.}"))
    == ["2: a has links among its words; move the links before the first colon, or reword it"]
}

test "a withdrawal has no links to lose, so its words may begin with anything" {
  expect by_ane(`{withdraw a: Needs thought: sorry.}`).withdrawals.size == 1
}

table Break | text: Str {
  unix      | "\n"
  windows   | "\r\n"
  old_mac   | "\r"
  tab       | "\u{b}"
  page      | "\u{c}"
  next_line | "\u{85}"
  line      | "\u{2028}"
  paragraph | "\u{2029}"
}

table Padding | text: Str {
  nothing     | ""
  space       | " "
  no_break    | "\u{a0}"
  byte_order  | "\u{feff}"
  zero_width  | " \u{200b} "
  direction   | "\u{200e}"
}

type Signer = ane | jon | nobody
type Row = prose | mark | signed(Signer, before: Padding, after: Padding)

fn Row.typed(self) -> Text {
  match self {
    :prose => "The author: Miren."
    :mark => `{claim a: x}`
    :signed(:nobody, before, after) => "{before.text}Author:{after.text}"
    :signed(signer, before, after) => "{before.text}Author{after.text}: {signer.name}"
  }
}

test "a paper is accepted exactly when a reader would see one Author line, with a name" (
  drawn: List<(Row, Break)>,
) {
  // Each beginning of the paper is tried, since a long one nearly always has several authors.
  var text = "", signers = List<Signer>()
  for (row, ending) in drawn {
    text.add(row.typed() + ending.text)
    if row is :signed(signer, _, _) { signers.push(signer) }

    paper = read("p", text)
    if signers is [only] and only != :nobody {
      expect paper.mistakes.is_empty() and paper.author == only.name
    } else {
      expect not paper.mistakes.is_empty()
    }
  }
}

fn names_of(marks: [Mark]) -> List<Name> { marks.map(mark => mark.name) }

test "a quotation is read without its leading signs, and isn't the author's mark" {
  paper = by_ane(
    [
      `> > Jon says {objection dear needs`,
      `>> loan against buy:> 6% is`,
      `>`,
      "\t>too much, as costs > income.} \{withdraw",
      `  > rust: Fine.}`,
      `{claim loan: Yes.}`,
    ].join("\n")
  )
  expect paper.mistakes.is_empty() and paper.withdrawals.is_empty()
  expect paper.marks.map(mark => mark.place()) == ["ane.txt:7"]
  expect paper.quoted_withdrawals.map(each => each.names) == [["rust"]]
  expect paper.quoted_marks == [
    Mark {
      name: "dear",
      file: "ane.txt",
      line: 2,
      author: "",
      kind: :objection,
      words: "> 6% is too much, as costs > income.",
      premises: ["loan"],
      targets: ["buy"],
    },
  ]
}

test "a file may begin with a quoted line, and a quoted Author line is prose" {
  paper = read("p", "{each("", " ", "\u{feff}")}> \{claim a: x}\n> Author: Jon\nAuthor: Ane")
  expect paper.mistakes.is_empty() and paper.author == "Ane"
  expect paper.marks.is_empty() and names_of(paper.quoted_marks) == ["a"]
}

test "only the line that a mark opens on says whether it's a quotation" {
  paper =
    by_ane("> \{claim a: x\ny} > \{claim b: x\n> y} \{claim c: x}\n\{claim d: x}> \{claim e: x}")
  expect paper.marks.map(mark => "{mark.name}: {mark.words}") == ["b: x > y", "d: x", "e: x"]
  expect paper.quoted_marks.map(mark => "{mark.name}: {mark.words}") == ["a: x y", "c: x"]
}

test "a quotation that can't be read is a mistake, as is half of one" {
  expect complaints(by_ane("> can pour.}\n> \{claim a:\n> }\n> \{claim b: The\n\{claim c: x}")) == [
    `2: this } closes no mark. For a plain brace, write \}`,
    `3: a has no words after its colon`,
    `5: this mark isn't closed by a }. For a plain brace, write \{`,
  ]
}

table Margin | text: Str           | is_quoted: Bool {
  nothing    | ""                  | false
  indented   | " \t"               | false
  prose      | "So > "             | false
  brace      | `\{> `              | false
  no_break   | "\u{a0}> "          | true
  invisible  | "\u{200b}\u{feff}>" | true
  one        | ">"                 | true
  two        | ">> "               | true
  spaced     | " \t> > "           | true
}

test "a mark is a quotation exactly when it comes after a leading > on its line" (
  rows: List<(Margin, List<Bool>, Break)>,
) {
  var text = "", line = 2, own = List<(Name, Int)>(), quoted = List<(Name, Int)>()
  var is_quoted = false
  for (margin, marks, ending) in rows {
    text.add(margin.text)
    is_quoted = is_quoted or margin.is_quoted
    for is_followed_by_sign in marks {
      name = "s{own.size + quoted.size}"
      text.add("\{claim {name}: x}{if is_followed_by_sign { ">" } else { "" }}")
      if is_quoted { quoted.push((name, line)) } else { own.push((name, line)) }
    }

    text.add(" {ending.text}")  // The space keeps a CR from joining the next line's LF.
    if ending is :unix | :windows | :old_mac {
      line += 1
      is_quoted = false
    }
  }

  paper = by_ane(text)
  expect paper.mistakes.is_empty()
  expect paper.marks.map(mark => (mark.name, mark.line)) == own
  expect paper.quoted_marks.map(mark => (mark.name, mark.line)) == quoted
}
