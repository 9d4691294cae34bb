// Reads one paper: prose with an "Author:" line, and marks in braces.
//
//     {KIND NAME needs NAME, NAME against NAME, NAME: the author's words}
//
// Every brace is taken to be part of a mark, so a mistyped mark is reported and never read as
// prose.
import scan
import unicode
import ./spelling { single_spaced, visible }

pub type Kind = proposal | claim | objection | rebuttal

// A name as it's compared, which is without regard to case or invisible characters.
pub type Name = Text

pub data Mark {
  name: Name,
  file: Text,
  line: Int,
  author: Text,
  kind: Kind,
  words: Text,  // As written, with one space for each run of whitespace.
  premises: List<Name>,
  targets: List<Name>,
}

// This has every field, so that marks sort the same way whatever order they come in.
pub fn Mark.sort_key(self) -> (Str, Str, Int, Str, Int, Str, [Name], [Name]) {
  (@name, @file, @line, @author, Int(@kind), @words, @premises, @targets)
}

pub data Mistake { file: Text, line: Int, message: Text }

pub Mistake is Ordered

pub data Paper { file: Text, author: Text, marks: List<Mark>, mistakes: List<Mistake> }

// What's wrong with one mark.
data BadMark { message: Text }

// The part of a mark before its colon.
data Heading { kind: Kind, name: Name, premises: List<Name> = [], targets: List<Name> = [] }

// Some text that has no braces apart from escaped ones, and the brace that ends it, if any.
data Run { text: Text, ending: Char? }

const special = ascii_set(`{}\`)
const author_label = "author:"

// Reads all that it can, so that an author learns of every mistake at once.
pub fn read(file: Str, contents: Str) -> Paper {
  // Each mark is credited to this file and its one author, and no paper passes without one.
  claim every mark in result.marks { mark.file == file and mark.author == result.author }
  claim result.file == file and (result.author.size > 0 or result.mistakes.size > 0)

  text = contents.trim_prefix("\u{feff}").replace("\r\n", "\n").replace("\r", "\n")
  var paper = Paper { file, author: "", marks: [], mistakes: [] }
  var scanner = scan.new(text), line = 1, opening: Char? = none
  loop {
    invariant paper.file == file and every mark in paper.marks { mark.file == file }

    run = next_run(edit scanner)
    last_line = line + run.text.count("\n")
    if opening != '{' {
      paper.read_prose(run.text, line, starts_line: opening is none)
      if run.ending == '}' {
        paper.report(last_line, `this } closes no mark. For a plain brace, write \}`)
      }
    } else if run.ending == '}' {
      paper.add_mark(run.text, line) catch e { paper.report(line, e.message) }
    } else {
      paper.report(line, `this mark isn't closed by a }. For a plain brace, write \{`)
    }

    if run.ending is none { break }
    opening = run.ending
    line = last_line
  }

  if paper.author.is_empty() {
    paper.report(1, `the paper needs a line such as "Author: Ane Etxeberria"`)
  }

  for edit mark in paper.marks { mark.author = paper.author }
  paper
}

fn next_run(edit scanner: scan.Scanner) -> Run {
  var text = ""
  loop {
    text.add(scanner.eat_until_one_of(special))
    ending = scanner.next()
    if ending != '\\' { return Run { text, ending } }
    text.push(if scanner.eat(`{`) { '{' } else if scanner.eat(`}`) { '}' } else { '\\' })
  }
}

fn Paper.report(edit self, line: Int, message: Str) {
  @mistakes.push(Mistake { file: @file, line, message })
}

// Looks for the author. A second one is refused, or words could be put in the wrong mouth.
fn Paper.read_prose(edit self, prose: Str, first_line: Int, starts_line: Bool) {
  for index, line in prose.lines() {
    if index == 0 and not starts_line { continue }
    text = unicode.trim(line)
    if not text.first_bytes(author_label.size).equals_no_case_ascii(author_label) { continue }

    if @author.is_empty() {
      @author = single_spaced(text[author_label.size..])
    } else {
      @report(first_line + index, `a paper has just one "Author:" line`)
    }
  }
}

fn Paper.add_mark(edit self, inside: Str, line: Int) {
  (before, after) = inside.cut(':')
  written = after else fail BadMark { message: "a mark needs a colon before the author's words" }
  Heading { kind, name, premises, targets } = read_heading(before)
  words = single_spaced(written)
  if words.is_empty() {
    fail BadMark { message: "{name} has no words after its colon" }
  }

  @marks.push(Mark { name, file: @file, line, author: "", kind, words, premises, targets })
}

fn read_heading(text: Str) -> Heading {
  words = unicode.words(visible(text).replace(",", " ")).map(word => unicode.name_key(word))
  kind = Kind.from_name(words.first() else "")
    else fail BadMark { message: "a mark begins with proposal, claim, objection or rebuttal" }
  if words.size < 2 or is_keyword(words[1]) {
    fail BadMark { message: "this {kind.name} needs a name" }
  }

  var heading = Heading { kind, name: words[1] }, at = 2
  while at < words.size {
    keyword = words[at]
    if not is_keyword(keyword) {
      fail BadMark {
        message: "expected \"needs\", \"against\" or a colon after {heading.name}, but found \"{keyword}\"",
      }
    }

    rest = words[at + 1..]
    names = rest[..rest.find_where(word => is_keyword(word)) else rest.size]
    if names.is_empty() {
      fail BadMark { message: "expected a name after \"{keyword}\"" }
    }

    if keyword == "needs" { heading.premises.extend(names) } else { heading.targets.extend(names) }
    at += 1 + names.size
  }

  if kind is :objection | :rebuttal and heading.targets.is_empty() {
    fail BadMark { message: "{heading.name} has to say what it's against, as in \"against NAME\"" }
  }

  heading
}

fn is_keyword(word: Str) -> Bool { word == "needs" or word == "against" }
