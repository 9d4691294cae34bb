// What a second round changes.
import server/scenarios { CommandResult }
import ./commands { refused, run, signed }
import ./report
import ./samples { Number, Sample, as_printed }
import ./paper

fn by_ane(file: Str, marks: Str) -> paper.Paper { paper.read(file, "Author: Ane\n{marks}") }

const heading = "\n\nCHANGES THIS ROUND\n------------------\n"

// Returns the lines of the section, and expects the rest of the agenda to be as it is without it.
fn changes_for(earlier: Str, later: Str) -> List<Text> {
  papers = [by_ane("earlier", earlier), by_ane("later", later)]
  joined = debate.join(papers)
  printed = report.write(papers, joined, between(debate.join(papers[..1]), joined))

  (before, some(rest)) = printed.cut_text(heading) else panic("the section is missing")
  (section, some(after)) = rest.cut_text("\n\nPROPOSALS\n") else panic("PROPOSALS comes next")
  expect "{before}\n\nPROPOSALS\n{after}" == report.write(papers, joined)
  section.lines().map(line => "{line}")
}

const rusty = `{proposal buy: Buy.} {objection rust against buy: Rusty.}`

test "a repeat isn't new, even if it renames its statement or proposes it" {
  repeat = each(`{claim again against buy: Rusty.}`, `{proposal worn against buy: Rusty.}`, rusty)
  expect changes_for(rusty, repeat) == ["None."]
}

test "a statement is named as it is in this round" {
  expect changes_for(rusty, `{proposal worn against buy: Rusty.} {claim a against rust: Paint.}`)
    == [
      "buy (proposal): was defeated, now standing",
      "worn (proposal): was standing, now defeated",
      "a (claim): new, standing",
    ]
}

test "a statement can be put and withdrawn in one round" {
  expect changes_for("", `{claim a: A.} {withdraw a: No.}`) == ["a (claim): new, withdrawn"]
}

fn withdrawals(numbers: [Number]) -> Text { numbers.map(n => "\{withdraw s{n}: No.}").join("") }

test "the changes are the differences between the model's verdicts" (
  seed: u64,
  first_new: Number,
  withdrawn_before: Number?,
  withdrawn_now: Number?,
  renamed: List<Number>,
) {
  // The earlier statements can't link to this round's.
  sample = Sample {
    declared: samples.tangled(seed).declared.filter(each => match each {
      :proposal(_) => true
      :needs(n, m) | :against(n, m) => n >= first_new or m < first_new
    }),
  }

  (earlier, later) = (samples.all()[..first_new], samples.all()[first_new..])
  gone_before = earlier.filter(n => withdrawn_before == n)
  gone_now = samples.all().filter(n => withdrawn_now == n)
  repeated = renamed.filter(n => sample.targets(n).size > 0 and not sample.is_proposal(n))

  was = Sample {
    declared: sample.declared.filter(each => not (each is :against(n, _) and n >= first_new)),
  }.verdicts(gone_before)

  now = sample.verdicts(gone_before + gone_now)

  var proposals = List<Text>(), others = List<Text>()
  for n in samples.all() {
    if n < first_new and was[n] == now[n] { continue }
    change = if n < first_new { "was {as_printed(was[n])}, now" } else { "new," }
    if sample.is_proposal(n) {
      proposals.push("s{n} (proposal): {change} {as_printed(now[n])}")
    } else {
      others.push(
        "{if repeated.has(n) { "e" } else { "s" }}{n} (claim): {change} {as_printed(now[n])}"
      )
    }
  }

  expected = proposals + others.sorted()
  expect changes_for(
    earlier.map(n => sample.mark(n, "s{n}")).join("") + withdrawals(gone_before),
    (later.map(n => sample.mark(n, "s{n}")) + repeated.map(n => sample.mark(n, "e{n}"))).join("")
      + withdrawals(gone_now),
  ) == if expected.is_empty() { ["None."] } else { expected }
}

test "a second round shows what changed" with scenarios {
  files = [
    signed("Ane", [
      `{proposal buy needs demand: Buy the press.}`,
      `{claim demand against glut: It will sell.}`,
    ]),
    signed("Jon", [
      `{objection glut against demand: The bars are full.}`,
      `{proposal rent needs free: Rent a press.}`,
      `{claim free: It's free in October.}`,
    ]),
    signed("Miren", [`{objection booked against free: It's booked.}`]),
    signed("Jon", [`{withdraw glut, rent: Ane has convinced me.}`], "jon2.txt"),
  ]

  expect run(files, "ane.txt jon.txt miren.txt --new jon2.txt") == CommandResult {
    stdout: """
      AGENDA

      ane.txt: Ane, 2 marks
      jon.txt: Jon, 3 marks
      jon2.txt: Jon, 1 mark
      miren.txt: Miren, 1 mark
      Statements: 3 standing, 1 defeated, 0 in dispute, 2 withdrawn


      CHANGES THIS ROUND
      ------------------
      buy (proposal): was in dispute, now standing
      rent (proposal): was defeated, now withdrawn
      demand (claim): was in dispute, now standing
      glut (objection): was in dispute, now withdrawn


      PROPOSALS
      ---------

      buy (proposal): standing
        “Buy the press.”
        — Ane, ane.txt:2
        Needs: demand (standing)
        No unanswered challenge.

      rent (proposal): withdrawn
        “Rent a press.”
        — Jon, jon.txt:3
        Needs: free (defeated)
        Withdrawn by Jon, jon2.txt:2: “Ane has convinced me.”


      OPEN DISAGREEMENTS
      ------------------
      None.


      OTHER STATEMENTS: DEFEATED
      --------------------------

      free (claim): defeated
        “It's free in October.”
        — Jon, jon.txt:4
        Objections: booked (standing)


      OTHER STATEMENTS: STANDING
      --------------------------

      booked (objection): standing
        “It's booked.”
        — Miren, miren.txt:2
        Against: free

      demand (claim): standing
        “It will sell.”
        — Ane, ane.txt:3
        Against: glut
        Objections: glut (withdrawn)


      OTHER STATEMENTS: WITHDRAWN
      ---------------------------

      glut (objection): withdrawn
        “The bars are full.”
        — Jon, jon.txt:2
        Against: demand
        Objections: demand (standing)
        Withdrawn by Jon, jon2.txt:2: “Ane has convinced me.”

      """,
  }
}

test "a renamed statement isn't new, and nor is a paper that's named on both sides" with scenarios {
  files = [
    signed("Ane", [
      `{proposal buy: Buy the press.}`,
      `{rebuttal paint against rust: That is old paint.}`,
    ]),
    signed("Jon", [`{objection rust against buy: It's rusty.}`]),
    signed("ANE", [`{withdraw paint: I looked again.}`], "ane2.txt"),
    signed("Miren", [
      `{objection again against buy: It's rusty.}`,
      `{proposal wait: Wait a year.}`,
      `{claim apples: The crop is small.}`,
    ]),
  ]

  expect run(files, "ane.txt jon.txt --new miren.txt ane2.txt ane.txt") == CommandResult {
    stdout: """
      AGENDA

      ane.txt: Ane, 2 marks
      ane2.txt: ANE, 1 mark
      jon.txt: Jon, 1 mark
      miren.txt: Miren, 3 marks
      Statements: 3 standing, 1 defeated, 0 in dispute, 1 withdrawn


      CHANGES THIS ROUND
      ------------------
      buy (proposal): was standing, now defeated
      wait (proposal): new, standing
      again (objection): was defeated, now standing
      apples (claim): new, standing
      paint (rebuttal): was standing, now withdrawn


      PROPOSALS
      ---------

      buy (proposal): defeated
        “Buy the press.”
        — Ane, ane.txt:2
        Objections: again (standing)
        Unanswered challenges: again
        Held up by: item 1

      wait (proposal): standing
        “Wait a year.”
        — Miren, miren.txt:3
        No unanswered challenge.


      OPEN DISAGREEMENTS
      ------------------

      1. Unanswered challenge to buy
         Holds up: buy

         buy (proposal): defeated
           “Buy the press.”
           — Ane, ane.txt:2
           Objections: again (standing)

         again (objection): standing
           “It's rusty.”
           — Miren, miren.txt:2
           Also put as rust by Jon, jon.txt:2
           Against: buy
           Objections: paint (withdrawn)


      OTHER STATEMENTS: STANDING
      --------------------------

      apples (claim): standing
        “The crop is small.”
        — Miren, miren.txt:4


      OTHER STATEMENTS: WITHDRAWN
      ---------------------------

      paint (rebuttal): withdrawn
        “That is old paint.”
        — Ane, ane.txt:3
        Against: rust
        Withdrawn by ANE, ane2.txt:2: “I looked again.”

      """,
  }
}

test "a round may change nothing, and a withdrawn proposal may be a premise" with scenarios {
  files = [
    signed("Ane", [
      `{proposal buy needs lend: Buy the press.}`,
      `{proposal lend: Take a loan.}`,
      `{withdraw lend: The bank said no.}`,
    ]),
    signed("Jon", [`I have nothing to add.`]),
  ]

  expect run(files, "ane.txt --new jon.txt") == CommandResult {
    stdout: """
      AGENDA

      ane.txt: Ane, 3 marks
      jon.txt: Jon, 0 marks
      Statements: 0 standing, 1 defeated, 0 in dispute, 1 withdrawn


      CHANGES THIS ROUND
      ------------------
      None.


      PROPOSALS
      ---------

      buy (proposal): defeated
        “Buy the press.”
        — Ane, ane.txt:2
        Needs: lend (withdrawn)
        No unanswered challenge.
        Held up by: item 1

      lend (proposal): withdrawn
        “Take a loan.”
        — Ane, ane.txt:3
        Withdrawn by Ane, ane.txt:4: “The bank said no.”


      OPEN DISAGREEMENTS
      ------------------

      1. Withdrawn premise: lend
         Holds up: buy

         lend (proposal): withdrawn
           “Take a loan.”
           — Ane, ane.txt:3
           Withdrawn by Ane, ane.txt:4: “The bank said no.”

      """,
  }
}

test "the earlier papers need an agenda of their own, once all the papers have one" with scenarios {
  files = [
    signed("Ane", [
      `{proposal buy: Buy the press.}`,
      `{rebuttal paint against rust: That is old paint.}`,
    ]),
    signed("Jon", [`{objection rust against buy: It's rusty.}`]),
  ]

  unknown = `ane.txt:3: paint refers to "rust", which no paper marks`
  expect run(files, "ane.txt --new jon.txt")
    == refused(unknown, "the earlier papers have no agenda of their own")
  expect run(files, "ane.txt --new ane.txt") == refused(unknown)
}
