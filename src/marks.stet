// Reads what's between a mark's braces, which is a statement or a withdrawal:
//
//     {KIND NAME needs NAME, NAME against NAME, NAME: the author's words}
//     {withdraw NAME, NAME: the author's words}
part of paper

// What's wrong with one mark.
data BadMark { message: Text }

// The part of a mark before its colon.
data Heading { kind: Kind, name: Name, premises: List<Name> = [], targets: List<Name> = [] }

fn Paper.add_mark(edit self, inside: Str, line: Int, is_quoted: Bool) {
  // A quotation adds nothing to the author's own marks.
  claim if is_quoted { @marks == old @marks and @withdrawals == old @withdrawals }

  (before, after) = (if is_quoted { without_quote_signs(inside) } else { inside }).cut(':')
  written = after else fail BadMark { message: "a mark needs a colon before the author's words" }
  heading = split_heading(before, is_quoted).filter(word => word != ",")
  if heading.first() == "withdraw" {
    names = read_withdrawn(heading[1..])
    words = read_words(written, "this withdrawal")
    edit found = if is_quoted { @quoted_withdrawals } else { @withdrawals }
    found.push(Withdrawal { file: @file, line, author: "", words, names })
  } else {
    Heading { kind, name, premises, targets } = read_heading(heading)
    if not is_quoted and begins_with_links(written) {
      fail BadMark {
        message: "{name} has links among its words; move the links before the first colon, or reword it",
      }
    }

    if kind is :objection | :rebuttal and targets.is_empty() {
      fail BadMark { message: "{name} has to say what it's against, as in \"against NAME\"" }
    }

    words = read_words(written, name)
    edit found = if is_quoted { @quoted_marks } else { @marks }
    found.push(Mark { name, file: @file, line, author: "", kind, words, premises, targets })
  }
}

fn read_heading(words: [Text]) -> Heading {
  kind = Kind.from_name(words.first() else "") else fail BadMark {
    message: "a mark begins with proposal, claim, objection or rebuttal, or with withdraw",
  }

  if words.size < 2 or is_keyword(words[1]) {
    fail BadMark { message: "this {kind.name} needs a name" }
  }

  var heading = Heading { kind, name: words[1] }, at = 2
  while at < words.size {
    keyword = words[at]
    if not is_keyword(keyword) {
      fail BadMark {
        message: "expected \"needs\", \"against\" or a colon after {heading.name}, but found \"{keyword}\"",
      }
    }

    rest = words[at + 1..]
    names = rest[..rest.find_where(word => is_keyword(word)) else rest.size]
    if names.is_empty() {
      fail BadMark { message: "expected a name after \"{keyword}\"" }
    }

    if keyword == "needs" { heading.premises.extend(names) } else { heading.targets.extend(names) }
    at += 1 + names.size
  }

  heading
}

fn read_withdrawn(names: [Name]) -> List<Name> {
  if names.is_empty() { fail BadMark { message: `expected a name after "withdraw"` } }
  if names.first_where(name => is_keyword(name)) is some(keyword) {
    fail BadMark { message: "a withdrawal has no links, so it can't have \"{keyword}\"" }
  }

  names
}

fn read_words(written: Str, subject: Str) -> Text {
  words = single_spaced(written)
  if looks_blank(words) {
    fail BadMark { message: "{subject} has no words after its colon" }
  }

  words
}

// Each comma is a word of its own, and a name that's broken after a hyphen is one word. In a
// quotation any space may have been a line break, before it was wrapped afresh.
fn split_heading(text: Str, is_quoted: Bool) -> List<Text> {
  var pieces = List<Text>(), follows_break = List<Bool>()
  for line in split_lines(visible(text)) {
    for at, piece in unicode.words(line.replace(",", " , ")) {
      pieces.push(unicode.name_key(piece))
      follows_break.push(at == 0 or is_quoted)
    }
  }

  var words = List<Text>()
  for at, piece in pieces {
    if follows_break[at] and at > 0 and continues_name(pieces[at - 1], pieces[at..]) {
      words[words.size - 1].add(piece)
    } else {
      words.push(piece)
    }
  }

  words
}

// A name may also end with a hyphen, so it doesn't take in a comma or a link that comes next.
fn continues_name(before: Str, rest: [Text]) -> Bool {
  (_, hyphens) = unicode.split_suffix_where(before, c => unicode.category(c) == :dash_punctuation)
  hyphens.size > 0 and rest[0] != "," and not begins_with_link(rest)
}

// Finds a colon that came too early, as in "dear: against buy: Too dear." Names need commas between
// them here, so that "Against all advice:" is plain words. A quotation isn't asked this, since its
// original is, and wrapping it afresh mustn't change the answer.
fn begins_with_links(written: Str) -> Bool {
  (start, some(_)) = written.cut(':') else return false
  words = split_heading(start, is_quoted: false)
  if not begins_with_link(words) { return false }

  for at, word in words {
    if is_keyword(word) and not begins_with_link(words[at..]) { return false }
    if is_name(word) and is_name(words[at - 1]) { return false }
  }

  true
}

fn begins_with_link(words: [Text]) -> Bool {
  words is [first, second, ..] and is_keyword(first) and is_name(second)
}

fn is_keyword(word: Str) -> Bool { word == "needs" or word == "against" }
fn is_name(word: Str) -> Bool { word != "," and not is_keyword(word) }
