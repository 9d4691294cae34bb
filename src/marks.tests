// The grammar of a mark.
import server/scenarios
import ./commands { refused, run, signed }

test "names and keywords ignore case, and how an accent was typed" {
  mark = by_ane("\{Objection In\u{303}aki AGAINST IÑAKI Needs b against c: Ez, Iñaki.}").marks[0]
  expect mark.name == "iñaki" and mark.targets == ["iñaki", "c"] and mark.premises == ["b"]
  expect mark.words == "Ez, Iñaki."
}

test "in a member's own mark, a hyphen only joins names at the end of a line" {
  paper = by_ane("\{claim a-\nneeds b- c-\nd, e-\n, f: Second-\nhand.}\n\{claim g- h: x}")
  expect paper.marks.map(mark => (mark.name, mark.premises, mark.words))
    == [("a-", ["b-", "c-d", "e-", "f"], "Second- hand.")]
  expect complaints(paper) == [`7: expected "needs", "against" or a colon after g-, but found "h"`]
}

test "words that can't be seen are no words" {
  expect complaints(by_ane("\{claim a: \u{200b} \u{ad}}")) == ["2: a has no words after its colon"]
}

test "a withdrawal names statements, and isn't one" {
  paper = by_ane("\{claim withdraw: x} So \{WITHDRAW Glut,\n withdraw : Ane  is right: it sells.}")
  expect paper.mistakes.is_empty() and paper.marks.map(mark => mark.name) == ["withdraw"]
  expect paper.withdrawals == [
    Withdrawal {
      file: "ane.txt",
      line: 2,
      author: "Ane",
      words: "Ane is right: it sells.",
      names: ["glut", "withdraw"],
    },
  ]
}

test "a withdrawal needs a name and words, and has no links" {
  (written, complaint) = each(
    (`{withdraw a}`, "a mark needs a colon before the author's words"),
    (`{withdraw ,: x}`, `expected a name after "withdraw"`),
    (`{withdraw a: }`, "this withdrawal has no words after its colon"),
    (`{withdraw a needs b: x}`, `a withdrawal has no links, so it can't have "needs"`),
    (`{withdraw against a: x}`, `a withdrawal has no links, so it can't have "against"`),
  )
  paper = by_ane(written)
  expect paper.withdrawals.is_empty() and complaints(paper) == ["2: {complaint}"]
}

table Gap  | text: Str | lines: Int {
  space    | " "       | 0
  tab      | "\t"      | 0
  no_break | "\u{a0}"  | 0
  unix     | " \n"     | 1
  windows  | "\r\n"    | 1
  old_mac  | "\r"      | 1
}

table Word  | typed: Str    | meant: Str {
  plain     | "Ez"          | "Ez"
  colon     | "at 9:30,"    | "at 9:30,"
  braces    | `\{sic\}`     | `{sic}`
  keyword   | "against"     | "against"
  signature | "Author: Jon" | "Author: Jon"
}

type Label = a | b | c
data Clause { is_against: Bool, first: Label, more: List<(Bool, Label)> }
data Draft { kind: Kind, name: Label, clauses: List<Clause>, words: List<Word>, gap: Gap }

fn Draft.typed(self) -> Text {
  var parts: List<Text> = [@kind.name, @name.name.upper_ascii()]
  for clause in @clauses {
    more = clause.more.map(((has_comma, label)) => (if has_comma { "," } else { " " }) + label.name)
    parts.push(if clause.is_against { "Against" } else { "needs" })
    parts.push(clause.first.name + more.join(""))
  }

  parts.push(":Bai")
  parts.extend(@words.map(word => "{word.typed}"))
  "\{{parts.join(@gap.text)}}"
}

fn Draft.linked(self, is_against: Bool) -> List<Text> {
  @clauses.filter(clause => clause.is_against == is_against).flat_map(clause => {
    var names: List<Text> = [clause.first.name]
    for (_, label) in clause.more { names.push(label.name) }
    names
  })
}

test "marks come back with their links, words and lines, however they're spaced" (
  drafts: List<Draft>,
) {
  var text = "", line = 2, expected = List<Mark>()
  for draft in drafts {
    text.add("So {draft.typed()}.{draft.gap.text}")
    targets = draft.linked(is_against: true)
    if draft.kind is :proposal | :claim or targets.size > 0 {
      expected.push(Mark {
        name: draft.name.name,
        file: "ane.txt",
        line,
        author: "Ane",
        kind: draft.kind,
        words: "Bai" + draft.words.map(word => " {word.meant}").join(""),
        premises: draft.linked(is_against: false),
        targets,
      })
    }

    line += draft.gap.lines * (3 + 2 * draft.clauses.size + draft.words.size)
  }

  paper = by_ane(text)
  expect paper.marks == expected
  expect paper.mistakes.size == drafts.size - expected.size
}

data TypedLink {
  is_against: Bool,
  first: Label,
  more: List<Label>,
  is_shouted: Bool,
  has_comma: Bool,
}

test "no link is lost to a colon that comes before it" (
  kind: Kind,
  kept: List<TypedLink>,
  first_lost: TypedLink,
  more_lost: List<TypedLink>,
  gap: Gap,
) {
  var text = "\{{kind.name} a"
  for at, link in kept + [first_lost] + more_lost {
    if at == kept.size { text.add(":") } else if link.has_comma { text.add(",") }
    keyword = if link.is_against { "against" } else { "nee\u{ad}ds" }
    text.add(gap.text + if link.is_shouted { keyword.upper_ascii() } else { keyword })
    text.add(gap.text + link.first.name)
    for name in link.more {
      text.add(",{if link.has_comma { gap.text } else { "" }}{name.name}")
    }
  }

  paper = by_ane("{text}: Bai.}")
  expect paper.marks.is_empty()
    and complaints(paper)
      == ["2: a has links among its words; move the links before the first colon, or reword it"]
}

test "a colon before the links gives no agenda" with scenarios {
  (name, mark) = each(
    ("dear", `{claim dear: against buy: Too dear.}`),
    ("dear", `{objection dear: against buy: Too dear.}`),
    ("rent", `{proposal rent: needs cash: Rent.}`),
    ("old", `{objection old against buy: Needs repair: the frame is bent.}`),
  )
  expect run([signed("Ane", [`{proposal buy: Buy the press.}`]), signed("Jon", [mark])]) == refused(
    "jon.txt:2: {name} has links among its words; "
      + "move the links before the first colon, or reword it"
  )
}

test "words that aren't links and then a colon are plain words" {
  words = each(
    "Against all advice: rent.",
    "Against a, b c: rent.",
    "Against, however: it's dear.",
    "Against: it's dear.",
    "Needs against b: none.",
    "Against b needs: none.",
    "It needs repair: the frame is bent.",
    "Needless cost: 900.",
    "Note: against b: it's dear.",
    "Needs repair.",
  )
  expect by_ane("\{claim a: {words}}").marks.map(mark => mark.words) == [words]
}

test "a link isn't lost to an early colon if its name is wrapped at a hyphen" {
  expect complaints(by_ane("\{claim a: against buy-\npress: Too dear.}"))
    == ["2: a has links among its words; move the links before the first colon, or reword it"]
}

test "a withdrawal has no links to lose, so its words may begin with anything" {
  expect by_ane(`{withdraw a: Needs thought: sorry.}`).withdrawals.size == 1
}
