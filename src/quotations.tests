// Papers in which members quote each other. wrapped_quotations.tests tries many more ways to wrap
// them.
import random
import server/scenarios { CommandResult }
import ./commands { File, refused, run, signed }
import ./drafts { Draft, draft_count, draw_drafts, statements_of, true_lines }

const buy = `{proposal buy needs demand: We should buy the press.}`
const demand = `{claim demand: Our buyers will take more.}`
const glut = `{objection glut against demand: The bars have more than they can pour.}`

fn ane() -> File { signed("Ane", [buy, demand]) }
fn jon() -> File { signed("Jon", [glut]) }

test "a member answers beneath a quotation, and isn't credited with it" with scenarios {
  orders = `{rebuttal orders against glut: I have the orders in writing.}`
  files = [ane(), jon(), signed("Ane", ["Jon wrote:", "> {glut}", "", orders], "ane2.txt")]

  expect run(files) == CommandResult {
    stdout: """
      AGENDA

      ane.txt: Ane, 2 marks
      ane2.txt: Ane, 1 mark
      jon.txt: Jon, 1 mark
      Statements: 3 standing, 1 defeated, 0 in dispute


      PROPOSALS
      ---------

      buy (proposal): standing
        “We should buy the press.”
        — Ane, ane.txt:2
        Needs: demand (standing)
        No unanswered challenge.


      OPEN DISAGREEMENTS
      ------------------
      None.


      OTHER STATEMENTS: DEFEATED
      --------------------------

      glut (objection): defeated
        “The bars have more than they can pour.”
        — Jon, jon.txt:2
        Against: demand
        Objections: orders (standing)


      OTHER STATEMENTS: STANDING
      --------------------------

      demand (claim): standing
        “Our buyers will take more.”
        — Ane, ane.txt:3
        Objections: glut (defeated)

      orders (rebuttal): standing
        “I have the orders in writing.”
        — Ane, ane2.txt:5
        Against: glut

      """,
  }
}

test "a quotation may be nested, indented and wrapped afresh" with scenarios {
  miren = [
    `> Author: Jon`,
    `> > {proposal buy needs`,
    `> > demand: We should buy`,
    `>> the press.} {claim demand: Our buyers will take more.}`,
    `>`,
    `  > He says that {objection glut against demand: The bars have`,
    "\t>more than they can pour.}",
    `Author: Miren`,
    `{objection dear against buy: It costs too much.}`,
  ]
  files = [ane(), jon(), File { name: "miren.txt", contents: miren.join("\n") + "\n" }]

  expect run(files, "miren.txt jon.txt ane.txt") == CommandResult {
    stdout: """
      AGENDA

      ane.txt: Ane, 2 marks
      jon.txt: Jon, 1 mark
      miren.txt: Miren, 1 mark
      Statements: 2 standing, 2 defeated, 0 in dispute


      PROPOSALS
      ---------

      buy (proposal): defeated
        “We should buy the press.”
        — Ane, ane.txt:2
        Needs: demand (defeated)
        Objections: dear (standing)
        Unanswered challenges: dear, glut (to its premise demand)
        Held up by: item 1, item 2


      OPEN DISAGREEMENTS
      ------------------

      1. Unanswered challenge to buy
         Holds up: buy

         buy (proposal): defeated
           “We should buy the press.”
           — Ane, ane.txt:2
           Needs: demand (defeated)
           Objections: dear (standing)

         dear (objection): standing
           “It costs too much.”
           — Miren, miren.txt:9
           Against: buy

      2. Unanswered challenge to demand
         Holds up: buy

         demand (claim): defeated
           “Our buyers will take more.”
           — Ane, ane.txt:3
           Objections: glut (standing)

         glut (objection): standing
           “The bars have more than they can pour.”
           — Jon, jon.txt:2
           Against: demand

      """,
  }
}

test "an author withdraws without the quoter, and a quoted withdrawal is nobody's" with scenarios {
  files = [
    ane(),
    jon(),
    signed("Ane", ["> {glut}", "I have the orders, Jon."], "ane2.txt"),
    signed("Jon", [`{withdraw glut: Ane has convinced me.}`], "jon2.txt"),
    signed("Miren", [`> {withdraw glut: Ane has`, `> convinced me.}`, "Good."]),
  ]

  expect run(files, "ane.txt jon.txt --new ane2.txt jon2.txt miren.txt") == CommandResult {
    stdout: """
      AGENDA

      ane.txt: Ane, 2 marks
      ane2.txt: Ane, 0 marks
      jon.txt: Jon, 1 mark
      jon2.txt: Jon, 1 mark
      miren.txt: Miren, 0 marks
      Statements: 2 standing, 0 defeated, 0 in dispute, 1 withdrawn


      CHANGES THIS ROUND
      ------------------
      buy (proposal): was defeated, now standing
      demand (claim): was defeated, now standing
      glut (objection): was standing, now withdrawn


      PROPOSALS
      ---------

      buy (proposal): standing
        “We should buy the press.”
        — Ane, ane.txt:2
        Needs: demand (standing)
        No unanswered challenge.


      OPEN DISAGREEMENTS
      ------------------
      None.


      OTHER STATEMENTS: STANDING
      --------------------------

      demand (claim): standing
        “Our buyers will take more.”
        — Ane, ane.txt:3
        Objections: glut (withdrawn)


      OTHER STATEMENTS: WITHDRAWN
      ---------------------------

      glut (objection): withdrawn
        “The bars have more than they can pour.”
        — Jon, jon.txt:2
        Against: demand
        Withdrawn by Jon, jon2.txt:2: “Ane has convinced me.”

      """,
  }
}

test "quoting a statement doesn't let the quoter withdraw it" with scenarios {
  files = [ane(), jon(), signed("Ane", ["> {glut}", `{withdraw glut: This is wrong.}`], "ane2.txt")]

  expect run(files)
    == refused("ane2.txt:3: glut was put by Jon at jon.txt:2; only its author can withdraw it")
}

test "a quoter who also repeats the objection is credited with the repeat" with scenarios {
  surplus = `{objection surplus against demand: The bars have more than they can pour.}`
  files = [ane(), jon(), signed("Miren", ["> {glut}", "I say so too: {surplus}"])]

  expect run(files, "ane.txt jon.txt --new miren.txt") == CommandResult {
    stdout: """
      AGENDA

      ane.txt: Ane, 2 marks
      jon.txt: Jon, 1 mark
      miren.txt: Miren, 1 mark
      Statements: 1 standing, 2 defeated, 0 in dispute


      CHANGES THIS ROUND
      ------------------
      None.


      PROPOSALS
      ---------

      buy (proposal): defeated
        “We should buy the press.”
        — Ane, ane.txt:2
        Needs: demand (defeated)
        Unanswered challenges: glut (to its premise demand)
        Held up by: item 1


      OPEN DISAGREEMENTS
      ------------------

      1. Unanswered challenge to demand
         Holds up: buy

         demand (claim): defeated
           “Our buyers will take more.”
           — Ane, ane.txt:3
           Objections: glut (standing)

         glut (objection): standing
           “The bars have more than they can pour.”
           — Jon, jon.txt:2
           Also put as surplus by Miren, miren.txt:3
           Against: demand

      """,
  }
}

test "a > in the middle of a line, or in a member's own mark, quotes nothing" with scenarios {
  files = [
    ane(),
    signed("Miren", [
      `As costs > income, {objection dear against buy: We can't pay if the price is`,
      `> 40,000 euros.}`,
      `{claim loan: The bank lends at > 6%.}`,
    ]),
  ]

  expect run(files) == CommandResult {
    stdout: """
      AGENDA

      ane.txt: Ane, 2 marks
      miren.txt: Miren, 2 marks
      Statements: 3 standing, 1 defeated, 0 in dispute


      PROPOSALS
      ---------

      buy (proposal): defeated
        “We should buy the press.”
        — Ane, ane.txt:2
        Needs: demand (standing)
        Objections: dear (standing)
        Unanswered challenges: dear
        Held up by: item 1


      OPEN DISAGREEMENTS
      ------------------

      1. Unanswered challenge to buy
         Holds up: buy

         buy (proposal): defeated
           “We should buy the press.”
           — Ane, ane.txt:2
           Needs: demand (standing)
           Objections: dear (standing)

         dear (objection): standing
           “We can't pay if the price is > 40,000 euros.”
           — Miren, miren.txt:2
           Against: buy


      OTHER STATEMENTS: STANDING
      --------------------------

      demand (claim): standing
        “Our buyers will take more.”
        — Ane, ane.txt:3

      loan (claim): standing
        “The bank lends at > 6%.”
        — Miren, miren.txt:4

      """,
  }
}

test "blanks around a > don't make a quotation the quoter's" with scenarios {
  dear = `{objection dear against buy: Too dear.}`
  files = [
    signed("Ane", [
      `{proposal buy: Buy the press.}`,
      "\u{a0}> {dear}",
      "> \u{c}{dear}",
      "\u{200b}>\u{a0}> \{objection dear against",
      "\u{200b}>\u{a0}> buy: Too dear.}",
      "We have a grant.",
    ]),
    signed("Jon", [dear]),
    signed("Jon", [`{withdraw dear: Ane has convinced me.}`], "jon2.txt"),
  ]

  expect run(files) == CommandResult {
    stdout: """
      AGENDA

      ane.txt: Ane, 1 mark
      jon.txt: Jon, 1 mark
      jon2.txt: Jon, 1 mark
      Statements: 1 standing, 0 defeated, 0 in dispute, 1 withdrawn


      PROPOSALS
      ---------

      buy (proposal): standing
        “Buy the press.”
        — Ane, ane.txt:2
        Objections: dear (withdrawn)
        No unanswered challenge.


      OPEN DISAGREEMENTS
      ------------------
      None.


      OTHER STATEMENTS: WITHDRAWN
      ---------------------------

      dear (objection): withdrawn
        “Too dear.”
        — Jon, jon.txt:2
        Against: buy
        Withdrawn by Jon, jon2.txt:2: “Ane has convinced me.”

      """,
  }
}

test "a control character may be in a quotation's margin, or begin one of its words"
    with scenarios {
  own = "\{claim a: The \u{93}new\u{94} press.}"
  ran = with_miren([own, "> \{claim a: The", "\u{1}\u{c}> \u{93}new\u{94} press.}"])
  expect ran.exit_code == 0 and ran == with_miren([own])
}

test "quoted lines count in line numbers" with scenarios {
  answer = signed(
    "Ane",
    [
      `> {objection glut against demand: The bars have`,
      `> more than they can pour.}`,
      "",
      `{rebuttal orders against gult: I have the orders in writing.}`,
    ],
    "ane2.txt",
  )

  expect run([ane(), jon(), answer])
    == refused(`ane2.txt:5: orders refers to "gult", which no paper marks`)
}

fn with_miren(lines: [Str], arguments: Str = "ane.txt jon.txt miren.txt") -> CommandResult {
  run([ane(), jon(), signed("Miren", lines)], arguments)
}

fn not_marked(name: Str) -> Text {
  "{name} is quoted, but no paper marks it; "
    + "add its paper, or if it's your own, begin it on a line with no >"
}

test "a quotation whose original was left out gives no agenda" with scenarios {
  mistake = "miren.txt:2: {not_marked("glut")}"
  expect with_miren(["> {glut}"], "ane.txt miren.txt") == refused(mistake)
  expect with_miren(["> {glut}"], "ane.txt miren.txt --new jon.txt")
    == refused(mistake, "the earlier papers have no agenda of their own")
}

test "a member's own mark on a quoted line isn't lost" with scenarios {
  before = each("\n> 40,000 euros is the price, so", "\{claim price: It's\n> 40,000 euros.}")
  dear = each(
    `{objection dear against buy: It costs too much.}`,
    `{claim dear: Our buyers will take more.}`,
  )
  expect with_miren(["{before} {dear}"]) == refused("miren.txt:3: {not_marked("dear")}")
}

test "a quotation with other words or links gives no agenda" with scenarios {
  altered = each(
    glut.replace("more than they can pour", "[…]"),
    glut.replace("demand", "buy"),
    glut.replace("demand", "demand, buy"),
    glut.replace("demand", "demand, unknown"),
    glut.replace("against", "needs buy against"),
    glut.replace("objection glut against", "claim glut needs"),
  )
  expect with_miren(["> {altered}"]) == refused(
    "miren.txt:2: glut is quoted with other words or links than at jon.txt:2; "
      + "quote it in full, or delete its braces"
  )
}

test "a quotation may differ from its original as a repeat may" with scenarios {
  quoted = `> {Rebuttal GLUT against demand, demand: the bars have more than they can pour}`
  expect with_miren([quoted]) == with_miren([])
}

test "a quotation may have any of its statement's names, but no other" with scenarios {
  repeat = glut.replace("objection glut", "objection another")
  expect with_miren(["> {repeat}"]) == refused("miren.txt:2: {not_marked("another")}")

  ran = with_miren([repeat, "> {repeat}", "> {glut}"])
  expect ran.exit_code == 0 and ran == with_miren([repeat])
}

test "wrapping afresh may move a > to the start of a line, or break a word" with scenarios {
  own = "\{objection dear against buy: Second-hand, it's > 9 and\n>8 太贵了.}"
  quoted = each(
    "> " + own.replace("\n", "\n> "),
    "> " + own.replace("\n", " "),
    "> \{objection dear against buy: Second-\n> hand, it's\n> > 9 and >8 太\n> 贵了.}",
  )
  ran = with_miren([own, quoted])
  expect ran.exit_code == 0 and ran == with_miren([own])
}

test "a name that's broken after a hyphen is one name, in any mark" with scenarios {
  files = [
    signed("Ane", [`{proposal buy-press: Buy the press.}`]),
    signed("Jon", [
      `{objection too-dear against buy-`,
      `press: Too dear.}`,
      `{withdraw too-dear: Ane has convinced me.}`,
    ]),
    signed("Peio", [
      `> {proposal buy-`,
      `> press: Buy the press.} {objection too-dear against buy-`,
      `> press: Too dear.} {withdraw too-`,
      `> dear: Ane has convinced me.}`,
    ]),
  ]

  expect run(files) == CommandResult {
    stdout: """
      AGENDA

      ane.txt: Ane, 1 mark
      jon.txt: Jon, 2 marks
      peio.txt: Peio, 0 marks
      Statements: 1 standing, 0 defeated, 0 in dispute, 1 withdrawn


      PROPOSALS
      ---------

      buy-press (proposal): standing
        “Buy the press.”
        — Ane, ane.txt:2
        Objections: too-dear (withdrawn)
        No unanswered challenge.


      OPEN DISAGREEMENTS
      ------------------
      None.


      OTHER STATEMENTS: WITHDRAWN
      ---------------------------

      too-dear (objection): withdrawn
        “Too dear.”
        — Jon, jon.txt:2
        Against: buy-press
        Withdrawn by Jon, jon.txt:4: “Ane has convinced me.”

      """,
  }
}

test "with commas between them, odd names may be quoted and wrapped" with scenarios {
  files = [
    signed("Ane", [
      `{claim plan-: We have a plan.}`,
      `{claim special-needs: The ramp will do.}`,
      `{claim b: It's cheap.}`,
    ]),
    signed("Jon", [`{objection no against plan-, special-needs, b: Not so.}`]),
    signed("Peio", [`> {objection no against plan-, special-`, `> needs, b: Not so.}`]),
  ]

  expect run(files) == CommandResult {
    stdout: """
      AGENDA

      ane.txt: Ane, 3 marks
      jon.txt: Jon, 1 mark
      peio.txt: Peio, 0 marks
      Statements: 1 standing, 3 defeated, 0 in dispute


      PROPOSALS
      ---------
      None is marked.


      OPEN DISAGREEMENTS
      ------------------
      None.


      OTHER STATEMENTS: DEFEATED
      --------------------------

      b (claim): defeated
        “It's cheap.”
        — Ane, ane.txt:4
        Objections: no (standing)

      plan- (claim): defeated
        “We have a plan.”
        — Ane, ane.txt:2
        Objections: no (standing)

      special-needs (claim): defeated
        “The ramp will do.”
        — Ane, ane.txt:3
        Objections: no (standing)


      OTHER STATEMENTS: STANDING
      --------------------------

      no (objection): standing
        “Not so.”
        — Jon, jon.txt:2
        Against: b, plan-, special-needs

      """,
  }
}

test "a quoted withdrawal may differ from its original as any quotation may" with scenarios {
  own = [`{claim a: A.} {claim b: B.} {withdraw a, b: It's second-hand.}`]
  ran = with_miren([own[0], `> {Withdraw B a, b: it’s second-`, `> hand}`])
  expect ran.exit_code == 0 and ran == with_miren(own)

  altered = each(`{withdraw a: It's second-hand.}`, `{withdraw a, b: It's secondhand.}`)
  expect with_miren([own[0], "> {altered}"]) == refused("miren.txt:3: {not_withdrawn}")
}

test "a quoted withdrawal has to name a statement" with scenarios {
  quoted = `> {withdraw glut, demand: Say this.}`
  expect with_miren([quoted], "ane.txt miren.txt")
    == refused(`miren.txt:2: this withdrawal refers to "glut", which no paper marks`)
}

test "a quoted withdrawal of a name that nobody marks gives no agenda" with scenarios {
  files = [
    signed("Ane", [`{proposal buy: Buy the press.}`]),
    signed("Peio", [`> {withdraw rust: Ane has convinced me.}`]),
  ]

  expect run(files) == refused(`peio.txt:2: this withdrawal refers to "rust", which no paper marks`)
}

test "a quotation under another objection's name gives no agenda" with scenarios {
  files = [
    signed("Ane", [
      `{proposal buy: Buy the press.}`,
      `> {objection o1 against buy: Too dear.}`,
      `{rebuttal grant against o1: We have a grant.}`,
    ]),
    signed("Jon", [
      `{objection o1 against buy: It's rusty.}`,
      `{objection o2 against buy: Too dear.}`,
    ]),
  ]

  expect run(files) == refused(
    "ane.txt:3: o1 is quoted with other words or links than at jon.txt:2; "
      + "quote it in full, or delete its braces"
  )
}

const not_withdrawn = "this withdrawal is quoted, but no paper has it with these names and words; "
  + "add its paper, quote it in full, or if it's your own, begin it on a line with no >"

test "a member's own withdrawal on a quoted line isn't passed over" with scenarios {
  files = [
    signed("Ane", [`{proposal buy: Buy the press.}`]),
    signed("Jon", [`{objection dear against buy: Too dear.}`]),
    signed("Jon", [`> We have a grant. {withdraw dear: Ane has convinced me.}`], "jon2.txt"),
  ]

  expect run(files) == refused("jon2.txt:2: {not_withdrawn}")
}

test "quoting a withdrawal doesn't count as joining in it" with scenarios {
  withdrawal = `{withdraw glut: Ane has convinced me.}`
  files = [ane(), signed("Jon", [glut, withdrawal]), signed("Miren", [glut, "> {withdrawal}"])]

  expect run(files) == refused(
    "jon.txt:3: glut was also put by Miren at miren.txt:2; all who put it must withdraw it"
  )
}

// A copy of mark n, perhaps with one thing changed.
fn draw_quotation(edit generator: random.Rng, drafts: [Draft], n: Int) -> Draft {
  other = drafts[generator.below(draft_count)]
  match generator.below(5) {
    0 => Draft { ..drafts[n], words: other.words }
    1 => Draft { ..drafts[n], premises: other.premises }
    2 => Draft { ..drafts[n], targets: other.targets }
    3 => other
    else => drafts[n]
  }
}

test "a quotation is refused exactly when it differs from the mark of its name" (seed: u64) {
  var generator = random.new(seed), drafts = draw_drafts(edit generator)
  while true_lines(drafts) != ([], []) { drafts = draw_drafts(edit generator) }

  numbers = statements_of(drafts)
  var papers = List.filled_by(draft_count, n => drafts[n].paper(n)), expected = List<Text>()
  for n in 0..draft_count {
    quoted = draw_quotation(edit generator, drafts, n)
    papers.push(paper.read("q{n}", "Author: Jon\n> {quoted.mark(n)}"))
    original = drafts[n]
    has_original = original.words == quoted.words
      and Set.of(original.premises.map(m => numbers[m]))
        == Set.of(quoted.premises.map(m => numbers[m]))
      and Set.of(original.targets.map(m => numbers[m]))
        == Set.of(quoted.targets.map(m => numbers[m]))

    if not has_original {
      expected.push("q{n}:2: s{n} is quoted with other words or links")
    }
  }

  generator.shuffle(edit papers)
  expect mistakes_in(papers).map(line => "{line.cut_text(" than at ").0}") == expected
}

// Names s0 to s5 are those of three statements, with two each.
data Retraction { names: List<Int>, words: Int }

fn draw_retraction(edit generator: random.Rng) -> Retraction {
  names = List.filled_by(1 + generator.below(3), _ => Int(generator.below(6)))
  Retraction { names, words: generator.below(2) }
}

fn Retraction.mark(self) -> Text {
  "\{withdraw {@names.map(n => "s{n}").join(", ")}: Words {@words}.}"
}

fn Retraction.statements(self) -> Set<Int> { Set.of(@names.map(n => n % 3)) }

test "a quoted withdrawal is refused exactly when nobody withdrew just those, in those words" (
  seed: u64,
) {
  var generator = random.new(seed)
  own = List.filled_by(generator.below(5), _ => draw_retraction(edit generator))
  marks = List.filled_by(6, n => "\{objection s{n} against buy: Words {n % 3}.}")
    + own.map(each => each.mark())
  var papers: List<Paper> = [paper.read("p", "Author: Ane\n\{proposal buy: Buy.}{marks.join("")}")]
  var expected = List<Text>()
  for n in 0..draft_count {
    quoted = draw_retraction(edit generator)
    papers.push(paper.read("q{n}", "Author: Jon\n> {quoted.mark()}"))
    if not own.any(
      each => each.words == quoted.words and each.statements() == quoted.statements()
    ) {
      expected.push("q{n}:2: this withdrawal is quoted")
    }
  }

  generator.shuffle(edit papers)
  expect mistakes_in(papers).map(line => "{line.cut(',').0}") == expected
}
