// Reads one paper: prose with an "Author:" line, and marks in braces.
//
//     {KIND NAME needs NAME, NAME against NAME, NAME: the author's words}
//     {withdraw NAME, NAME: the author's words}
//
// Every brace is taken to be part of a mark, so a mistyped mark is reported and never read as
// prose. A mark that opens on a line that begins with > is a quotation, and not the author's own.
import scan
import unicode
import ./spelling { fits_margin, looks_blank, single_spaced, visible }

pub type Kind = proposal | claim | objection | rebuttal

// A name as it's compared, which is without regard to case or invisible characters.
pub type Name = Text

pub data Mark {
  name: Name,
  file: Text,
  line: Int,
  author: Text,
  kind: Kind,
  words: Text,  // As written, with one space for each run of whitespace.
  premises: List<Name>,
  targets: List<Name>,
}

// This has every field, so that marks sort the same way whatever order they come in.
pub fn Mark.sort_key(self) -> (Str, Str, Int, Str, Int, Str, [Name], [Name]) {
  (@name, @file, @line, @author, Int(@kind), @words, @premises, @targets)
}

pub spec fn Mark.precedes(self, other: Mark) -> Bool {
  opaque

  @sort_key() < other.sort_key()
}

pub spec fn Mark.is_in(self, papers: [Paper]) -> Bool {
  any each in papers { each.marks.has(self) }
}

pub fn Mark.place(self) -> Text { "{@file}:{@line}" }

pub fn Mark.mistake(self, message: Str) -> Mistake { Mistake { file: @file, line: @line, message } }

// A mark that takes statements back. It isn't a statement itself.
pub data Withdrawal { file: Text, line: Int, author: Text, words: Text, names: List<Name> }

pub fn Withdrawal.sort_key(self) -> (Str, Int, Str, Str, [Name]) {
  (@file, @line, @author, @words, @names)
}

pub spec fn Withdrawal.precedes(self, other: Withdrawal) -> Bool {
  opaque

  @sort_key() < other.sort_key()
}

pub spec fn Withdrawal.is_in(self, papers: [Paper]) -> Bool {
  any each in papers { each.withdrawals.has(self) }
}

pub fn Withdrawal.place(self) -> Text { "{@file}:{@line}" }

pub fn Withdrawal.mistake(self, message: Str) -> Mistake {
  Mistake { file: @file, line: @line, message }
}

pub data Mistake { file: Text, line: Int, message: Text }

pub Mistake is Ordered

pub data Paper {
  file: Text,
  author: Text,
  marks: List<Mark>,
  withdrawals: List<Withdrawal>,
  quoted_marks: List<Mark> = [],  // These have no author, and nor do the next.
  quoted_withdrawals: List<Withdrawal> = [],
  mistakes: List<Mistake>,
}

// What's wrong with one mark.
data BadMark { message: Text }

// The part of a mark before its colon.
data Heading { kind: Kind, name: Name, premises: List<Name> = [], targets: List<Name> = [] }

// Some text that has no braces apart from escaped ones, and the brace that ends it, if any.
data Run { text: Text, ending: Char? }

// An "Author:" line.
data Signature { line: Int, name: Text }

const special = ascii_set(`{}\`)

// Reads all that it can, so that an author learns of every mistake at once.
pub fn read(file: Str, contents: Str) -> Paper {
  // Each mark is credited to this file and its one author, and no paper passes without one.
  claim every mark in result.marks { mark.file == file and mark.author == result.author }
  claim every each in result.withdrawals { each.file == file and each.author == result.author }
  claim result.file == file and (result.author.size > 0 or result.mistakes.size > 0)

  text = contents.replace("\r\n", "\n").replace("\r", "\n")
  var paper = Paper { file, author: "", marks: [], withdrawals: [], mistakes: [] }
  var scanner = scan.new(text), line = 1, opening: Char? = none
  var signatures = List<Signature>(), is_quoted = is_quoted_line(text.cut('\n').0)
  loop {
    invariant paper.file == file and every mark in paper.marks { mark.file == file }
    invariant every each in paper.withdrawals { each.file == file }

    run = next_run(edit scanner)
    last_line = line + run.text.count("\n")
    if opening != '{' {
      signatures.append(
        find_signatures(run.text, line, starts_line: opening is none, starts_quoted: is_quoted)
      )
      if run.ending == '}' {
        paper.report(last_line, `this } closes no mark. For a plain brace, write \}`)
      }
    } else if run.ending == '}' {
      paper.add_mark(run.text, line, is_quoted) catch e { paper.report(line, e.message) }
    } else {
      paper.report(line, `this mark isn't closed by a }. For a plain brace, write \{`)
    }

    if run.ending is none { break }
    opening = run.ending
    line = last_line
    is_quoted = ends_on_quoted_line(run.text, starts_quoted: is_quoted)
  }

  paper.sign(signatures)
  for edit mark in paper.marks { mark.author = paper.author }
  for edit withdrawal in paper.withdrawals { withdrawal.author = paper.author }
  paper
}

fn next_run(edit scanner: scan.Scanner) -> Run {
  var text = ""
  loop {
    text.add(scanner.eat_until_one_of(special))
    ending = scanner.next()
    if ending != '\\' { return Run { text, ending } }
    text.push(if scanner.eat(`{`) { '{' } else if scanner.eat(`}`) { '}' } else { '\\' })
  }
}

fn Paper.report(edit self, line: Int, message: Str) {
  @mistakes.push(Mistake { file: @file, line, message })
}

fn find_signatures(
  prose: Str,
  first_line: Int,
  starts_line: Bool,
  starts_quoted: Bool,
) -> List<Signature> {
  var found = List<Signature>()
  for index, line in prose.lines() {
    if index == 0 and starts_quoted { continue }
    for at, row in unicode.split_where(line, c => is_soft_break(c)) {
      if index == 0 and at == 0 and not starts_line { continue }
      if is_quoted_line(row) { break }
      (label, some(name)) = row.cut(':') else continue
      if unicode.name_key(visible(label)) == "author" {
        found.push(Signature { line: first_line + index, name: single_spaced(name) })
      }
    }
  }

  found
}

// These begin a new line for a reader, though line numbers don't count them. They don't end a
// quoted line, since whoever quoted it may not have put a > after them.
fn is_soft_break(c: Char) -> Bool { c is '\u{b}' | '\u{c}' | '\u{85}' | '\u{2028}' | '\u{2029}' }

fn split_lines(text: Str) -> List<Str> {
  unicode.split_where(text, c => c == '\n' or is_soft_break(c))
}

// Splits off the > signs that a line begins with, and whatever can't be seen among them.
fn split_margin(line: Str) -> (Str, Str) { unicode.split_prefix_where(line, c => fits_margin(c)) }

fn is_quoted_line(line: Str) -> Bool { split_margin(line).0.has('>') }

fn ends_on_quoted_line(text: Str, starts_quoted: Bool) -> Bool {
  if not starts_quoted and not text.has('>') { return false }  // Most prose needn't be split.
  if text.cut_last('\n') is (_, some(last)) {
    return split_lines(last).any(row => is_quoted_line(row))
  }

  starts_quoted or split_lines(text)[1..].any(row => is_quoted_line(row))
}

// The first line begins after the brace, so it has no leading signs.
fn without_quote_signs(inside: Str) -> Text {
  var lines = split_lines(inside)
  for at in 1..lines.size { lines[at] = split_margin(lines[at]).1 }
  lines.join("\n")
}

// A second "Author:" line is refused, or words could be put in the wrong mouth.
fn Paper.sign(edit self, signatures: [Signature]) {
  claim @mistakes.size > 0 or (signatures is [only] and @author == only.name and @author.size > 0)

  if signatures.first() is some(first) and not looks_blank(first.name) {
    @author = first.name
  } else {
    @report(1, `the paper needs a line such as "Author: Ane Etxeberria"`)
  }

  for at in 1..signatures.size {
    @report(signatures[at].line, `a paper has just one "Author:" line`)
  }
}

fn Paper.add_mark(edit self, inside: Str, line: Int, is_quoted: Bool) {
  // A quotation adds nothing to the author's own marks.
  claim if is_quoted { @marks == old @marks and @withdrawals == old @withdrawals }

  (before, after) = (if is_quoted { without_quote_signs(inside) } else { inside }).cut(':')
  written = after else fail BadMark { message: "a mark needs a colon before the author's words" }
  heading = split_heading(before, is_quoted).filter(word => word != ",")
  if heading.first() == "withdraw" {
    names = read_withdrawn(heading[1..])
    words = read_words(written, "this withdrawal")
    edit found = if is_quoted { @quoted_withdrawals } else { @withdrawals }
    found.push(Withdrawal { file: @file, line, author: "", words, names })
  } else {
    Heading { kind, name, premises, targets } = read_heading(heading)
    if not is_quoted and begins_with_links(written) {
      fail BadMark {
        message: "{name} has links among its words; move the links before the first colon, or reword it",
      }
    }

    if kind is :objection | :rebuttal and targets.is_empty() {
      fail BadMark { message: "{name} has to say what it's against, as in \"against NAME\"" }
    }

    words = read_words(written, name)
    edit found = if is_quoted { @quoted_marks } else { @marks }
    found.push(Mark { name, file: @file, line, author: "", kind, words, premises, targets })
  }
}

// Each comma is a word of its own, and a name that's broken after a hyphen is one word. In a
// quotation any space may have been a line break, before it was wrapped afresh.
fn split_heading(text: Str, is_quoted: Bool) -> List<Text> {
  var pieces = List<Text>(), follows_break = List<Bool>()
  for line in split_lines(visible(text)) {
    for at, piece in unicode.words(line.replace(",", " , ")) {
      pieces.push(unicode.name_key(piece))
      follows_break.push(at == 0 or is_quoted)
    }
  }

  var words = List<Text>()
  for at, piece in pieces {
    if follows_break[at] and at > 0 and continues_name(pieces[at - 1], pieces[at..]) {
      words[words.size - 1].add(piece)
    } else {
      words.push(piece)
    }
  }

  words
}

// A name may also end with a hyphen, so it doesn't take in a comma or a link that comes next.
fn continues_name(before: Str, rest: [Text]) -> Bool {
  (_, hyphens) = unicode.split_suffix_where(before, c => unicode.category(c) == :dash_punctuation)
  hyphens.size > 0 and rest[0] != "," and not begins_with_link(rest)
}

// Finds a colon that came too early, as in "dear: against buy: Too dear." Names need commas between
// them here, so that "Against all advice:" is plain words. A quotation isn't asked this, since its
// original is, and wrapping it afresh mustn't change the answer.
fn begins_with_links(written: Str) -> Bool {
  (start, some(_)) = written.cut(':') else return false
  words = split_heading(start, is_quoted: false)
  if not begins_with_link(words) { return false }

  for at, word in words {
    if is_keyword(word) and not begins_with_link(words[at..]) { return false }
    if is_name(word) and is_name(words[at - 1]) { return false }
  }

  true
}

fn begins_with_link(words: [Text]) -> Bool {
  words is [first, second, ..] and is_keyword(first) and is_name(second)
}

fn read_words(written: Str, subject: Str) -> Text {
  words = single_spaced(written)
  if looks_blank(words) {
    fail BadMark { message: "{subject} has no words after its colon" }
  }

  words
}

fn read_withdrawn(names: [Name]) -> List<Name> {
  if names.is_empty() { fail BadMark { message: `expected a name after "withdraw"` } }
  if names.first_where(name => is_keyword(name)) is some(keyword) {
    fail BadMark { message: "a withdrawal has no links, so it can't have \"{keyword}\"" }
  }

  names
}

fn read_heading(words: [Text]) -> Heading {
  kind = Kind.from_name(words.first() else "") else fail BadMark {
    message: "a mark begins with proposal, claim, objection or rebuttal, or with withdraw",
  }

  if words.size < 2 or is_keyword(words[1]) {
    fail BadMark { message: "this {kind.name} needs a name" }
  }

  var heading = Heading { kind, name: words[1] }, at = 2
  while at < words.size {
    keyword = words[at]
    if not is_keyword(keyword) {
      fail BadMark {
        message: "expected \"needs\", \"against\" or a colon after {heading.name}, but found \"{keyword}\"",
      }
    }

    rest = words[at + 1..]
    names = rest[..rest.find_where(word => is_keyword(word)) else rest.size]
    if names.is_empty() {
      fail BadMark { message: "expected a name after \"{keyword}\"" }
    }

    if keyword == "needs" { heading.premises.extend(names) } else { heading.targets.extend(names) }
    at += 1 + names.size
  }

  heading
}

fn is_keyword(word: Str) -> Bool { word == "needs" or word == "against" }
fn is_name(word: Str) -> Bool { word != "," and not is_keyword(word) }
