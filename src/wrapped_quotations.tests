// Quotes whole papers as an editor might, wrapped afresh and with odd blanks in their margins.
import random
import unicode
import ./characters { draw_char }
import ./commands { example_papers }
import ./debate
import ./paper { Paper }

// Splits text wherever a line may be broken. A piece ends with the space after it, if there's one.
fn pieces_of(text: Str) -> List<Text> {
  var pieces: List<Text> = [""]
  for c in unicode.words(text).join(" ").chars {
    edit last = pieces[pieces.size - 1]
    if c != ' ' and [" ", "-", "‐"].any(ending => last.ends_with(ending)) {
      pieces.push("{c}")
    } else {
      last.push_char(c)
    }
  }

  pieces
}

fn filled(text: Str, width: Int) -> List<Text> {
  var lines: List<Text> = [""]
  for piece in pieces_of(text) {
    if lines[lines.size - 1].size + piece.size > width { lines.push("") }
    lines[lines.size - 1].add(piece)
  }

  lines
}

fn expect_harmless(papers: [Paper], quotation: Str) {
  quoter = paper.read("peio", "Author: Peio\n{quotation}")
  expect quoter.mistakes.is_empty() and quoter.marks.is_empty() and quoter.withdrawals.is_empty()
  expect debate.join(papers + [quoter]).verdicts == debate.join(papers).verdicts
}

test "each example paper may be quoted at any width" {
  texts = example_papers().map(file => file.contents)
  papers = List.filled_by(texts.size, at => paper.read("p{at}", texts[at]))
  for text in texts {
    for width in 1..=100 {
      expect_harmless(papers, filled(text, width).map(line => "> {line.trim()}\n").join(""))
    }
  }
}

// Some of these have a keyword on one side of a hyphen, or a hyphen at one end.
const names: List<Text> = [
  "a", "buy-press", "a-b-c", "2026‐27", "x--y", "special-needs", "needs-based", "vote-against-it",
  "-5", "plan-",
]

fn draw_names(edit generator: random.Rng) -> List<Text> {
  List.filled_by(generator.below(3), _ => names[generator.below(names.size)])
}

fn links(keyword: Str, linked: [Text]) -> Text {
  if linked.is_empty() { "" } else { " {keyword} {linked.join(", ")}" }
}

// A mark for each name, and a withdrawal.
fn draw_marks(edit generator: random.Rng) -> Text {
  var text = ""
  for at, name in names {
    premises = links("needs", draw_names(edit generator))
    targets = links("against", draw_names(edit generator))
    text.add("\{claim {name}{premises}{targets}: Against long- term: it's second-hand > {at}.} ")
  }

  text + "\{withdraw {(draw_names(edit generator) + [names[1]]).join(", ")}: On second-thoughts.}"
}

const line_breaks: List<Text> = ["\n", " \r\n  ", "\u{200b}\n", "\n\n", "\n\u{c}", "\u{2028}"]

fn draw_wrapping(text: Str, margin: Str, edit generator: random.Rng) -> Text {
  var wrapped: Text = margin
  for piece in pieces_of(text) {
    if generator.below(2) == 0 {
      wrapped.add(piece)
      continue
    }

    wrapped.add(piece.trim() + line_breaks[generator.below(line_breaks.size)] + margin)
  }

  wrapped
}

fn headings(read: Paper) -> List<(Text, List<Text>, List<Text>)> {
  read.marks.map(mark => (mark.name, mark.premises, mark.targets))
}

// The quoter's editor turns the original's line breaks into spaces, even those inside a name.
test "however a mark is wrapped, it has the same names, and may be quoted and wrapped again" (
  seed: u64,
) {
  var generator = random.new(seed)
  marks = draw_marks(edit generator)
  plain = paper.read("ane", "Author: Ane\n{marks}")
  expect_harmless([plain], draw_wrapping(marks, "> ", edit generator))

  // With a line break after "long-", a member's own words would begin with a link. With one before
  // the >, their next mark would be on a quoted line.
  wrapped =
    draw_wrapping(marks.replace("long-", "the long").replace(">", "over"), "", edit generator)
  own = paper.read("ane", "Author: Ane\n{wrapped}")
  expect own.mistakes.is_empty() and headings(own) == headings(plain)
  expect own.withdrawals.map(each => each.names) == plain.withdrawals.map(each => each.names)
  expect_harmless([own], draw_wrapping(wrapped.replace("\u{200b}", ""), ">> ", edit generator))
}

// Any of the characters that a reader wouldn't see, apart from those that end a line.
fn draw_blanks(edit generator: random.Rng) -> Text {
  var blanks = ""
  for _ in 0..generator.below(3) {
    property = ["White_Space", "Default_Ignorable_Code_Point", "Cc", "Cf"][generator.below(4)]
    c = draw_char(property, edit generator)
    if c is not ('\n' | '\r') { blanks.push_char(c) }
  }

  blanks
}

const separators: List<Text> = ["\n", "\u{b}", "\u{c}", "\u{85}", "\u{2028}", "\u{2029}"]

test "a quoted paper gives its quoter nothing, whatever its breaks and the blanks around each >" (
  seed: u64,
) {
  var generator = random.new(seed), text = ""
  var parts: List<Text> = [
    "Author: Jon",
    "Prose.",
    `{proposal buy-press: Buy it.}`,
    "\{objection dear against buy-\npress: Too\u{c}dear,\nsurely.}",
    "\{withdraw\ndear: No.}",
  ]
  generator.shuffle(edit parts)
  for part in parts {
    text.add(separators[generator.below(separators.size)] + part)
  }

  var quotation = ""
  for line in text.lines() {
    for _ in 0..=generator.below(3) { quotation.add(draw_blanks(edit generator) + ">") }
    quotation.add("{line}\n")
  }

  expect_harmless([paper.read("jon", text)], quotation)
}
