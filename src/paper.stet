// Reads one paper: prose with an "Author:" line, and marks in braces.
//
// Every brace is taken to be part of a mark, so a mistyped mark is reported and never read as
// prose. A mark that opens on a line that begins with > is a quotation, and not the author's own.
part margins, marks, signatures

import scan
import unicode
import ./spelling { fits_margin, looks_blank, single_spaced, visible }

pub type Kind = proposal | claim | objection | rebuttal

// A name as it's compared, which is without regard to case or invisible characters.
pub type Name = Text

pub data Mark {
  name: Name,
  file: Text,
  line: Int,
  author: Text,
  kind: Kind,
  words: Text,  // As written, with one space for each run of whitespace.
  premises: List<Name>,
  targets: List<Name>,
}

// This has every field, so that marks sort the same way whatever order they come in.
pub fn Mark.sort_key(self) -> (Str, Str, Int, Str, Int, Str, [Name], [Name]) {
  (@name, @file, @line, @author, Int(@kind), @words, @premises, @targets)
}

pub spec fn Mark.precedes(self, other: Mark) -> Bool {
  opaque

  @sort_key() < other.sort_key()
}

pub spec fn Mark.is_in(self, papers: [Paper]) -> Bool {
  any each in papers { each.marks.has(self) }
}

pub fn Mark.place(self) -> Text { "{@file}:{@line}" }

pub fn Mark.mistake(self, message: Str) -> Mistake { Mistake { file: @file, line: @line, message } }

// A mark that takes statements back. It isn't a statement itself.
pub data Withdrawal { file: Text, line: Int, author: Text, words: Text, names: List<Name> }

pub fn Withdrawal.sort_key(self) -> (Str, Int, Str, Str, [Name]) {
  (@file, @line, @author, @words, @names)
}

pub spec fn Withdrawal.precedes(self, other: Withdrawal) -> Bool {
  opaque

  @sort_key() < other.sort_key()
}

pub spec fn Withdrawal.is_in(self, papers: [Paper]) -> Bool {
  any each in papers { each.withdrawals.has(self) }
}

pub fn Withdrawal.place(self) -> Text { "{@file}:{@line}" }

pub fn Withdrawal.mistake(self, message: Str) -> Mistake {
  Mistake { file: @file, line: @line, message }
}

pub data Mistake { file: Text, line: Int, message: Text }

pub Mistake is Ordered

pub data Paper {
  file: Text,
  author: Text,
  marks: List<Mark>,
  withdrawals: List<Withdrawal>,
  quoted_marks: List<Mark> = [],  // These have no author, and nor do the next.
  quoted_withdrawals: List<Withdrawal> = [],
  mistakes: List<Mistake>,
}

// Some text that has no braces apart from escaped ones, and the brace that ends it, if any.
data Run { text: Text, ending: Char? }

const special = ascii_set(`{}\`)

// Reads all that it can, so that an author learns of every mistake at once.
pub fn read(file: Str, contents: Str) -> Paper {
  // Each mark is credited to this file and its one author, and no paper passes without one.
  claim every mark in result.marks { mark.file == file and mark.author == result.author }
  claim every each in result.withdrawals { each.file == file and each.author == result.author }
  claim result.file == file and (result.author.size > 0 or result.mistakes.size > 0)

  text = contents.replace("\r\n", "\n").replace("\r", "\n")
  var paper = Paper { file, author: "", marks: [], withdrawals: [], mistakes: [] }
  var scanner = scan.new(text), line = 1, opening: Char? = none
  var signatures = List<Signature>(), is_quoted = is_quoted_line(text.cut('\n').0)
  loop {
    invariant paper.file == file and every mark in paper.marks { mark.file == file }
    invariant every each in paper.withdrawals { each.file == file }

    run = next_run(edit scanner)
    last_line = line + run.text.count("\n")
    if opening != '{' {
      signatures.append(
        find_signatures(run.text, line, starts_line: opening is none, starts_quoted: is_quoted)
      )
      if run.ending == '}' {
        paper.report(last_line, `this } closes no mark. For a plain brace, write \}`)
      }
    } else if run.ending == '}' {
      paper.add_mark(run.text, line, is_quoted) catch e { paper.report(line, e.message) }
    } else {
      paper.report(line, `this mark isn't closed by a }. For a plain brace, write \{`)
    }

    if run.ending is none { break }
    opening = run.ending
    line = last_line
    is_quoted = ends_on_quoted_line(run.text, starts_quoted: is_quoted)
  }

  paper.sign(signatures)
  for edit mark in paper.marks { mark.author = paper.author }
  for edit withdrawal in paper.withdrawals { withdrawal.author = paper.author }
  paper
}

fn next_run(edit scanner: scan.Scanner) -> Run {
  var text = ""
  loop {
    text.add(scanner.eat_until_one_of(special))
    ending = scanner.next()
    if ending != '\\' { return Run { text, ending } }
    text.push(if scanner.eat(`{`) { '{' } else if scanner.eat(`}`) { '}' } else { '\\' })
  }
}

fn Paper.add_mark(edit self, inside: Str, line: Int, is_quoted: Bool) {
  // A quotation adds nothing to the author's own marks.
  claim if is_quoted { @marks == old @marks and @withdrawals == old @withdrawals }

  if is_quoted {
    match read_quotation(inside, @file, line) {
      :statement(mark) => @quoted_marks.push(mark)
      :withdrawal(withdrawal) => @quoted_withdrawals.push(withdrawal)
    }
  } else {
    match read_own(inside, @file, line) {
      :statement(mark) => @marks.push(mark)
      :withdrawal(withdrawal) => @withdrawals.push(withdrawal)
    }
  }
}

fn Paper.report(edit self, line: Int, message: Str) {
  @mistakes.push(Mistake { file: @file, line, message })
}
