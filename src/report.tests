import server/scenarios { CommandResult }
import ./commands { run, signed }
import ./meetings { Echo, Meeting }
import ./samples { Number, Sample, as_printed }

fn agenda_of(papers: [Paper]) -> Text { write(papers, debate.join(papers)) }
fn agenda_for(marks: Str) -> Text { agenda_of([paper.read("p", "Author: Ane\n{marks}")]) }

test "a deadlock shows both sides" {
  text = agenda_for(`{proposal buy against lease: Buy.} {claim lease against buy: Lease.}`)
  expect text.contains("  Unanswered challenges: lease\n  Held up by: item 1\n")
  expect text.ends_with("""
    1. Deadlock: buy, lease
       Holds up: buy

       buy (proposal): in dispute
         “Buy.”
         — Ane, p:2
         Against: lease
         Objections: lease (in dispute)

       lease (claim): in dispute
         “Lease.”
         — Ane, p:2
         Against: buy
         Objections: buy (in dispute)

    """)
  expect agenda_for(`{claim a needs a: A.}`).contains("1. Deadlock: a depends on itself\n")
}

test "what's been answered is kept off the list of disagreements" {
  text = agenda_for(`{proposal a: A.} {objection b against a: B.} {rebuttal c against b: C.}`)
  expect text.contains("  Objections: b (defeated)\n  No unanswered challenge.\n")
  expect text.contains("OPEN DISAGREEMENTS\n------------------\nNone.\n")
  expect text.contains("OTHER STATEMENTS: DEFEATED\n--------------------------\n\nb (objection)")
  expect text.contains("OTHER STATEMENTS: STANDING\n--------------------------\n\nc (rebuttal)")
}

test "an objection to two proposals is printed under each" {
  text = agenda_for(`{proposal a: A.} {proposal b: B.} {objection c against a, b: C.}`)
  expect text.count("“C.”") == 2 and text.count("Against: a, b") == 1
}

test "premises that go in a circle are a deadlock" with scenarios {
  files = [
    signed("Ane", [
      `{proposal buy needs loan: Buy the press.}`,
      `{claim loan needs profit: The bank will lend.}`,
    ]),
    signed("Jon", [
      `{claim profit needs loan: We'll make a profit.}`,
      `{claim sure needs sure: It's certain.}`,
    ]),
  ]

  expect run(files) == CommandResult {
    stdout: """
      AGENDA

      ane.txt: Ane, 2 marks
      jon.txt: Jon, 2 marks
      Statements: 0 standing, 0 defeated, 4 in dispute


      PROPOSALS
      ---------

      buy (proposal): in dispute
        “Buy the press.”
        — Ane, ane.txt:2
        Needs: loan (in dispute)
        No unanswered challenge.
        Held up by: item 1


      OPEN DISAGREEMENTS
      ------------------

      1. Deadlock: loan, profit
         Holds up: buy

         loan (claim): in dispute
           “The bank will lend.”
           — Ane, ane.txt:3
           Needs: profit (in dispute)

         profit (claim): in dispute
           “We'll make a profit.”
           — Jon, jon.txt:2
           Needs: loan (in dispute)

      2. Deadlock: sure depends on itself

         sure (claim): in dispute
           “It's certain.”
           — Jon, jon.txt:3
           Needs: sure (in dispute)

      """,
  }
}

test "an objection to a proposal and to its premise is a challenge to each" with scenarios {
  files = [
    signed("Ane", [
      `{proposal buy needs space: Buy the press.}`,
      `{proposal rent needs space: Rent a press.}`,
      `{claim space: The barn has room.}`,
    ]),
    signed("Jon", [`{objection barn against buy, space: The barn is full.}`]),
  ]

  expect run(files, "jon.txt ane.txt") == CommandResult {
    stdout: """
      AGENDA

      ane.txt: Ane, 3 marks
      jon.txt: Jon, 1 mark
      Statements: 1 standing, 3 defeated, 0 in dispute


      PROPOSALS
      ---------

      buy (proposal): defeated
        “Buy the press.”
        — Ane, ane.txt:2
        Needs: space (defeated)
        Objections: barn (standing)
        Unanswered challenges: barn, barn (to its premise space)
        Held up by: item 1, item 2

      rent (proposal): defeated
        “Rent a press.”
        — Ane, ane.txt:3
        Needs: space (defeated)
        Unanswered challenges: barn (to its premise space)
        Held up by: item 1


      OPEN DISAGREEMENTS
      ------------------

      1. Unanswered challenge to space
         Holds up: buy, rent

         space (claim): defeated
           “The barn has room.”
           — Ane, ane.txt:4
           Objections: barn (standing)

         barn (objection): standing
           “The barn is full.”
           — Jon, jon.txt:2
           Against: buy, space

      2. Unanswered challenge to buy
         Holds up: buy

         buy (proposal): defeated
           “Buy the press.”
           — Ane, ane.txt:2
           Needs: space (defeated)
           Objections: barn (standing)

         barn (objection): standing
           “The barn is full.”
           — Jon, jon.txt:2

      """,
  }
}

test "a paper with no marks has an empty agenda" {
  text = agenda_for("Only prose.")
  expect text.contains("p: Ane, 0 marks\n") and text.contains("None is marked.\n")
}

test "whoever repeats an objection is named beside it" with scenarios {
  files = [
    signed("Ane", [`{proposal buy needs cheap: Buy the press.} {claim cheap: It's cheap.}`]),
    signed("Jon", [`{objection rust against cheap: It's rusty.}`]),
    signed("Miren", [`{objection rusty against cheap: It's rusty.}`]),
  ]

  expect run(files).stdout.contains("Also put as rusty by Miren, miren.txt:2\n")
}

test "a long statement is wrapped, and keeps every word" with scenarios {
  expect run([signed("Ane", ["\{claim a: {"baserriñoa ".repeat(9)}bai}"])]).stdout
    .contains("  “{"baserriñoa ".repeat(6)}baserriñoa\n   baserriñoa baserriñoa bai”\n")
}

test "a paper can't send commands to the terminal" with scenarios {
  mark = "\{claim a\u{1b}[8m {each("", "needs \u{1b}[8m")}: \u{1b}[8m}"
  ran = run([signed("\u{1b}[8m", [mark], "evil")])
  printed = ran.stdout + ran.stderr
  expect printed.contains("\u{fffd}[8m") and not printed.contains("\u{1b}")
}

test "direction marks are printed as U+FFFD" with scenarios {
  printed = run([signed("Ane", ["\{claim a: \u{200e}-5%\u{200f}}"])]).stdout
  expect printed.contains("“\u{fffd}-5%\u{fffd}”")
}

test "every statement is shown with its own verdict, words and author" (sample: Sample) {
  rows = agenda_of(sample.papers()).lines().map(row => "{row.trim()}").join("\n")
  for n, verdict in sample.verdicts() {
    kind = if sample.is_proposal(Number(n)) { "proposal" } else { "claim" }
    shown = as_printed(verdict)
    entry = "s{n} ({kind}): {shown}\n“Words of {n}.”\n— Member {n % 3}, p{n % 3}:{2 + n / 3}\n"
    expect "{rows}\n".count(entry) == rows.count("Words of {n}.") > 0
  }
}

test "the agenda is the same whatever the order of the papers" (sample: Sample, order: List<u8>) {
  papers = sample.papers()
  reordered = order.map(at => papers[at % 3]) + papers.reversed()
  expect agenda_of(reordered) == agenda_of(papers)
}

// The agenda's paragraphs, each on one line.
fn paragraphs(text: Str) -> List<Text> {
  text.split_text("\n\n").map(paragraph => paragraph.words().list().join(" "))
}

fn expect_model_agenda(meeting: Meeting) {
  printed = paragraphs(agenda_of(meeting.papers()))
  expected = meeting.agenda()
  for at, paragraph in expected { expect printed.get(at) == paragraph }
  expect printed.size == expected.size
}

test "every word of the agenda is the model's, with repeats" (sample: Sample, echoes: List<Echo>) {
  expect_model_agenda(Meeting.new(sample, echoes))
}

// Most drawn samples have a few links, or so many that all is in dispute. These are in between,
// where a proposal can be held up by several items.
test "every word of the agenda is the model's, in a tangled debate" (
  seed: u64,
  echoes: List<Echo>,
) {
  expect_model_agenda(Meeting.new(samples.tangled(seed), echoes))
}

test "every word of the agenda is the model's, with withdrawals" (
  seed: u64,
  echoes: List<Echo>,
  withdrawn: List<Number>,
) {
  // A long list withdraws nearly everything, so its beginnings are tried too.
  for size in [1, 2, 3, withdrawn.size] {
    expect_model_agenda(Meeting.new(samples.tangled(seed), echoes, withdrawn.first_items(size)))
  }
}

test "quoting changes no word of the agenda" (
  seed: u64,
  echoes: List<Echo>,
  withdrawn: List<Number>,
) {
  meeting = Meeting.new(samples.tangled(seed), echoes, withdrawn.first_items(2))
  expect agenda_of(meeting.quoting_papers(seed)) == agenda_of(meeting.papers())
}

test "withdrawals are listed by file and line, and a paper that's named twice counts once" {
  first = paper.read(
    "a",
    "Author: Ane\n\{claim a: A.}{"\n".repeat(7)}\{withdraw a: Z.}\n\{withdraw a: Y.}",
  )
  second = paper.read("b", "Author: Ane\n\{withdraw a: X.}")
  expect agenda_of([second, first, second]).ends_with("""
      — Ane, a:2
      Withdrawn by Ane, a:9: “Z.”
      Withdrawn by Ane, a:10: “Y.”
      Withdrawn by Ane, b:2: “X.”

    """)
}

test "a repeat whose name sorts first is printed in its own author's spelling" {
  text = agenda_of([
    paper.read("ane", "Author: Ane\n\{proposal buy: Buy.} \{objection rust against buy: Rusty.}"),
    paper.read("jon", "Author: Jon\n\n\{rebuttal again against buy: RUSTY.}"),
  ])
  expect text.ends_with("""
       again (rebuttal): standing
         “RUSTY.”
         — Jon, jon:3
         Also put as rust by Ane, ane:2
         Against: buy

    """)
}

test "a proposal stays its proposer's when it's repeated as an objection" {
  text = agenda_of([
    paper.read("ane", "Author: Ane\n\{claim buy: Buy.} \{proposal lease against buy: Lease it.}"),
    paper.read("jon", "Author: Jon\n\{objection agree against buy: lease it}"),
  ])
  expect text.contains("""
    lease (proposal): standing
      “Lease it.”
      — Ane, ane:2
      Also put as agree by Jon, jon:2
      Against: buy
    """)
  expect text.contains("Objections: lease (standing)")
}

type Choice = Int where 0 <= it < 3

test "every proposal is listed under its own name, unless two would be one" (
  drawn: List<(paper.Kind, Choice)>,
) {
  marks = drawn.map(((kind, n)) => "\{{kind.name} n{n} against save: Buy it.}")
  text = "\{claim save: Save.} {marks.join(" ")}"
  proposed = Set.of(drawn.filter(each => each.0 == :proposal).map(each => each.1))
  if proposed.size > 1 {
    expect agenda_for(text) fails debate.Refused { .. }
  } else {
    printed = agenda_for(text)
    for n in 0..3 {
      expect printed.contains("\nn{n} (proposal): standing\n") == proposed.has(n)
    }
  }
}

table Letter | text: Str {
  plain      | "a"
  accented   | "ñ"
  hyphen     | "-"
  wide       | "語"
}

type Length = Int where 1 <= it <= 90

test "wrapping a statement never drops or cuts a word" (drawn: List<(Letter, Length)>) {
  words = "Bai" + drawn.map(((letter, length)) => " {letter.text.repeat(length)}").join("")
  text = agenda_for("\{claim a: {words}}")
  expect paragraphs(text).last() == "a (claim): standing “{words}” — Ane, p:2"
  expect text.lines().all(row => unicode.display_width(row) <= 80 or row.words().count() == 1)
}
