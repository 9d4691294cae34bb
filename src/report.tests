import ./samples { Number, Sample }

fn agenda_of(papers: [Paper]) -> Text { write(papers, debate.join(papers)) }
fn agenda_for(marks: Str) -> Text { agenda_of([paper.read("p", "Author: Ane\n{marks}")]) }

test "a deadlock quotes both sides" {
  text = agenda_for(`{proposal buy against lease: Buy.} {claim lease against buy: Lease.}`)
  expect text.contains("  Unanswered challenges: lease\n  Held up by: item 1\n")
  expect text.ends_with("""
    1. Deadlock: buy, lease
       Holds up: buy

       buy (proposal): in dispute
         “Buy.”
         — Ane, p:2
         Against: lease
         Objections: lease (in dispute)

       lease (claim): in dispute
         “Lease.”
         — Ane, p:2
         Against: buy
         Objections: buy (in dispute)

    """)
  expect agenda_for(`{claim a needs a: A.}`).contains("1. Deadlock: a depends on itself\n")
}

test "what's been answered is kept off the list of disagreements" {
  text = agenda_for(`{proposal a: A.} {objection b against a: B.} {rebuttal c against b: C.}`)
  expect text.contains("  Objections: b (defeated)\n  No unanswered challenge.\n")
  expect text.contains("OPEN DISAGREEMENTS\n------------------\nNone.\n")
  expect text.contains("OTHER STATEMENTS: DEFEATED\n--------------------------\n\nb (objection)")
  expect text.contains("OTHER STATEMENTS: STANDING\n--------------------------\n\nc (rebuttal)")
}

test "an objection to two proposals is quoted under each" {
  text = agenda_for(`{proposal a: A.} {proposal b: B.} {objection c against a, b: C.}`)
  expect text.count("“C.”") == 2 and text.count("Against: a, b") == 1
}

test "a paper with no marks has an empty agenda" {
  text = agenda_for("Only prose.")
  expect text.contains("p: Ane, 0 marks\n") and text.contains("None is marked.\n")
}

test "every statement is shown with its own verdict, words and author" (sample: Sample) {
  rows = agenda_of(sample.papers()).lines().map(row => "{row.trim()}").join("\n")
  for n, verdict in sample.verdicts() {
    kind = if sample.is_proposal(Number(n)) { "proposal" } else { "claim" }
    shown = verdict.replace("stands", "standing").replace("_", " ")
    entry = "s{n} ({kind}): {shown}\n“Words of {n}.”\n— Member {n % 3}, p{n % 3}:{2 + n / 3}\n"
    expect "{rows}\n".count(entry) == rows.count("Words of {n}.") > 0
  }
}

test "the agenda is the same whatever the order of the papers" (sample: Sample, order: List<u8>) {
  papers = sample.papers()
  reordered = order.map(at => papers[at % 3]) + papers.reversed()
  expect agenda_of(reordered) == agenda_of(papers)
}
