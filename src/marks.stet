// Reads what's between a mark's braces, which is a statement or a withdrawal:
//
//     {KIND NAME needs NAME, NAME against NAME, NAME: the author's words}
//     {withdraw NAME, NAME: the author's words}
part of paper

type Marked = statement(Mark) | withdrawal(Withdrawal)

// The part of a mark before its colon.
type Heading = statement(StatementHeading) | withdrawal(names: List<Name>)

data StatementHeading {
  kind: Kind,
  name: Name,
  premises: List<Name> = [],
  targets: List<Name> = [],
}

// What's wrong with one mark.
data BadMark { message: Text }

fn read_own(inside: Str, file: Str, line: Int) -> Marked {
  (before, written) = cut_at_colon(inside)
  heading = read_heading(split_heading(before, joins_at_spaces: false))
  if heading is :statement(StatementHeading { name, .. }) and has_early_colon(written) {
    fail BadMark {
      message: "{name} has links among its words; move the links before the first colon, or reword it",
    }
  }

  with_words(heading, written, file, line)
}

// A quotation may have been wrapped afresh, so any space in it may once have been a line break. For
// the same reason, only its original is checked for an early colon.
fn read_quotation(inside: Str, file: Str, line: Int) -> Marked {
  plain = without_quote_signs(inside)
  (before, written) = cut_at_colon(plain)
  with_words(read_heading(split_heading(before, joins_at_spaces: true)), written, file, line)
}

fn cut_at_colon(inside: Str) -> (Str, Str) {
  (before, after) = inside.cut(':')
  written = after else fail BadMark { message: "a mark needs a colon before the author's words" }
  (before, written)
}

// The author is left blank, since a paper may be signed at its end.
fn with_words(take heading: Heading, written: Str, file: Str, line: Int) -> Marked {
  match take heading {
    :statement(StatementHeading { kind, name, premises, targets }) => {
      if kind is :objection | :rebuttal and targets.is_empty() {
        fail BadMark { message: "{name} has to say what it's against, as in \"against NAME\"" }
      }

      words = read_words(written, name)
      :statement(Mark { name, file, line, author: "", kind, words, premises, targets })
    }
    :withdrawal(names) => {
      words = read_words(written, "this withdrawal")
      :withdrawal(Withdrawal { file, line, author: "", words, names })
    }
  }
}

fn read_heading(take words: List<Text>) -> Heading {
  words.retain(word => word != ",")
  if words.first() == "withdraw" {
    :withdrawal(read_withdrawn(words[1..]))
  } else {
    :statement(read_statement_heading(words))
  }
}

fn read_statement_heading(words: [Text]) -> StatementHeading {
  kind = Kind.from_name(words.first() else "") else fail BadMark {
    message: "a mark begins with proposal, claim, objection or rebuttal, or with withdraw",
  }

  if words.size < 2 or is_keyword(words[1]) {
    fail BadMark { message: "this {kind.name} needs a name" }
  }

  var heading = StatementHeading { kind, name: words[1] }, at = 2
  while at < words.size {
    keyword = words[at]
    if not is_keyword(keyword) {
      fail BadMark {
        message: "expected \"needs\", \"against\" or a colon after {heading.name}, but found \"{keyword}\"",
      }
    }

    rest = words[at + 1..]
    names = rest[..rest.find_where(word => is_keyword(word)) else rest.size]
    if names.is_empty() {
      fail BadMark { message: "expected a name after \"{keyword}\"" }
    }

    if keyword == "needs" { heading.premises.extend(names) } else { heading.targets.extend(names) }
    at += 1 + names.size
  }

  heading
}

fn read_withdrawn(names: [Name]) -> List<Name> {
  if names.is_empty() { fail BadMark { message: `expected a name after "withdraw"` } }
  if names.first_where(name => is_keyword(name)) is some(keyword) {
    fail BadMark { message: "a withdrawal has no links, so it can't have \"{keyword}\"" }
  }

  names
}

fn read_words(written: Str, subject: Str) -> Text {
  words = single_spaced(written)
  if looks_blank(words) {
    fail BadMark { message: "{subject} has no words after its colon" }
  }

  words
}

// A word or a comma in a heading, and whether a name may have been broken just before it.
data Token { text: Text, follows_break: Bool }

// Each comma is a word of its own. A name that's broken after a hyphen, at the end of a line, is
// one word. With `joins_at_spaces`, so is one that has a space after its hyphen.
fn split_heading(text: Str, joins_at_spaces: Bool) -> List<Text> {
  var tokens = List<Token>()
  for line in split_lines(visible(text)) {
    for at, word in unicode.words(line.replace(",", " , ")) {
      tokens.push(Token { text: unicode.name_key(word), follows_break: at == 0 or joins_at_spaces })
    }
  }

  var words = List<Text>()
  for at, token in tokens {
    if at > 0 and continues_name(tokens[at - 1], token, tokens.get(at + 1)) {
      words[words.size - 1].add(token.text)
    } else {
      words.push(token.text)
    }
  }

  words
}

// A name may also end with a hyphen, so it doesn't take in a comma or a link that comes next.
fn continues_name(previous: Token, token: Token, next: read Token?) -> Bool {
  token.follows_break
    and ends_with_hyphen(previous.text)
    and token.text != ","
    and not (next is some(after) and is_keyword(token.text) and is_name(after.text))
}

fn ends_with_hyphen(word: Str) -> Bool {
  (_, hyphens) = unicode.split_suffix_where(word, c => unicode.category(c) == :dash_punctuation)
  hyphens.size > 0
}

// Whether the words begin with links and then a colon, as in "dear: against buy: Too dear." Names
// need commas between them here, so that "Against all advice:" is plain words.
fn has_early_colon(written: Str) -> Bool {
  (start, some(_)) = written.cut(':') else return false
  words = split_heading(start, joins_at_spaces: false)
  if not (words is [first, ..] and is_keyword(first)) { return false }

  for at, word in words {
    if is_keyword(word) and not (words.get(at + 1) is some(next) and is_name(next)) { return false }
    if is_name(word) and is_name(words[at - 1]) { return false }
  }

  true
}

fn is_keyword(word: Str) -> Bool { word == "needs" or word == "against" }
fn is_name(word: Str) -> Bool { word != "," and not is_keyword(word) }
