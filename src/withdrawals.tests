// Who may withdraw a statement, and what the agenda then says.
import random
import server/scenarios { CommandResult }
import ./commands { refused, run, signed }
import ./messages { nearly }

test "a withdrawal of nothing is refused, along with other unknown names" {
  expect outcome([`{claim a needs b: x}`, `{withdraw c, a, c: x}`]).lines() == [
    `p0:2: a refers to "b", which no paper marks`,
    `p1:2: this withdrawal refers to "c", which no paper marks`,
  ]
}

test "what needs a withdrawn statement falls, and what it was against recovers" {
  expect outcome([proposal + `{withdraw cheap: No.}`]) == "buy defeated, cheap withdrawn"
  expect outcome([proposal, objection + `{withdraw rust: No.}`])
    == "buy stands, cheap stands, rust withdrawn"
}

fn not_the_author(subject: Str, author: Str) -> Text {
  "{subject} was put by {author}; only its author can withdraw it"
}

fn not_alone(subject: Str, other: Str) -> Text {
  "{subject} was also put by {other}; all who put it must withdraw it"
}

test "only its author can withdraw a statement, even once they have" {
  own = each("", `{withdraw rust: No.}`)
  expect outcome([proposal + `{withdraw cheap, rust: No.}`, objection + own])
    == not_the_author("p0:2: rust", "Member 1 at p1:2")
}

test "nobody can withdraw another's objection by repeating it first" {
  (own, name) = each(("mine", "mine"), ("mine", "rust"), ("rust", "rust"))
  repeat = "\{objection {own} against cheap: It's rusty.} \{withdraw {name}, {own}: No.}"
  expect outcome([proposal + repeat, objection]) == not_alone("p0:2: {name}", "Member 1 at p1:2")
}

test "a withdrawn objection can't be revived by repeating it" {
  withdrawn = objection + `{withdraw rust: No.}`
  expect outcome([proposal, withdrawn, `{objection again against cheap: it’s rusty}`])
    == not_alone("p1:2: rust", "Member 2 at p2:2")
  expect outcome([proposal, withdrawn + `{objection again against cheap: it’s rusty}`])
    == "again withdrawn, buy stands, cheap stands, rust withdrawn"
}

test "authors' names are compared as words are" {
  put = paper.read("a", "Author: Iñaki O'Hara-Ruiz\n\{claim a: x}")
  same = each("IÑAKI  o’hara–ruiz.", "In\u{303}a\u{ad}ki O'Hara-Ruiz")
  expect join([put, paper.read("b", "Author: {same}\n\{withdraw a: x}")]).verdicts == [:withdrawn]

  other = each("Inaki O'Hara-Ruiz", "Iñaki")
  expect join([put, paper.read("b", "Author: {other}\n\{withdraw a: x}")]) fails Refused { .. }
}

test "an author with a Turkish i doesn't match in the other case" with scenarios {
  files = [signed("Ali", [`{claim a: A.}`]), signed("ALİ", [`{withdraw a: No.}`], "ali2.txt")]
  expect run(files) == refused(not_the_author("ali2.txt:2: a", "Ali at ali.txt:2"))
}

test "a forbidden withdrawal is reported along with near repeats, which still count" {
  papers = [proposal + `{withdraw rust: No.}`, objection + `{withdraw rust: No.}`]
  expect outcome([papers[0], papers[1], `{claim wider against cheap, buy: It's rusty.}`]).lines()
    == [
      not_the_author("p0:2: rust", "Member 1 at p1:2"),
      nearly("p2:2: wider", "rust at p1:2", "cheap"),
    ]
  expect outcome([papers[0], papers[1], `{claim rust: It's old.}`])
    == "p2:2: rust is also marked at p1:2, with other words or links"
}

test "a statement is withdrawn by any of its names, and each withdrawal is printed once"
    with scenarios {
  files = [
    signed("Ane", [`{proposal buy: Buy the press.}`]),
    signed("Jon", [
      `{objection rust against buy: It's rusty.}`,
      `{withdraw worn, rust: It was only paint.}`,
    ]),
    signed("Miren", [
      `{objection worn against buy: It's rusty.}`,
      `{withdraw RUST: So it was.}`,
      `{withdraw worn: As I said.}`,
    ]),
  ]

  expect run(files, "miren.txt jon.txt ane.txt") == CommandResult {
    stdout: """
      AGENDA

      ane.txt: Ane, 1 mark
      jon.txt: Jon, 2 marks
      miren.txt: Miren, 3 marks
      Statements: 1 standing, 0 defeated, 0 in dispute, 1 withdrawn


      PROPOSALS
      ---------

      buy (proposal): standing
        “Buy the press.”
        — Ane, ane.txt:2
        Objections: rust (withdrawn)
        No unanswered challenge.


      OPEN DISAGREEMENTS
      ------------------
      None.


      OTHER STATEMENTS: WITHDRAWN
      ---------------------------

      rust (objection): withdrawn
        “It's rusty.”
        — Jon, jon.txt:2
        Also put as worn by Miren, miren.txt:2
        Against: buy
        Withdrawn by Jon, jon.txt:3: “It was only paint.”
        Withdrawn by Miren, miren.txt:3: “So it was.”
        Withdrawn by Miren, miren.txt:4: “As I said.”

      """,
  }
}

test "withdrawing another's statement gives no agenda" with scenarios {
  files = [
    signed("Ane", [`{proposal buy: Buy the press.}`, `{withdraw rust: Jon no longer minds.}`]),
    signed("Jon", [`{objection rust against buy: It's rusty.}`]),
  ]

  expect run(files)
    == refused("ane.txt:3: rust was put by Jon at jon.txt:2; only its author can withdraw it")
}

test "withdrawing a statement that another also put gives no agenda" with scenarios {
  files = [
    signed("Ane", [
      `{proposal buy: Buy the press.}`,
      `{objection mine against buy: It's rusty.}`,
      `{withdraw mine: It was only paint.}`,
    ]),
    signed("Jon", [`{objection rust against buy: It's rusty.}`]),
  ]

  expect run(files)
    == refused("ane.txt:4: mine was also put by Jon at jon.txt:2; all who put it must withdraw it")
}

test "a withdrawn premise is an item, between unanswered challenges and deadlocks" with scenarios {
  files = [
    signed("Ane", [
      `{proposal buy needs cheap, sound, demand: Buy the press.}`,
      `{claim cheap needs grant: We can afford it.}`,
      `{claim grant needs form: We'll get a grant.}`,
      `{claim form: The form was sent.}`,
      `{claim sound: It works.}`,
      `{claim demand against glut: It will sell.}`,
    ]),
    signed("Jon", [
      `{objection closed against grant: The fund is closed.}`,
      `{objection late against form: It was sent late.}`,
      `{objection rust against sound: It's rusty.}`,
      `{objection glut against demand: The bars are full.}`,
    ]),
    signed("Ane", [`{withdraw grant: Jon is right.}`], "ane2.txt"),
  ]

  expect run(files) == CommandResult {
    stdout: """
      AGENDA

      ane.txt: Ane, 6 marks
      ane2.txt: Ane, 1 mark
      jon.txt: Jon, 4 marks
      Statements: 3 standing, 4 defeated, 2 in dispute, 1 withdrawn


      PROPOSALS
      ---------

      buy (proposal): defeated
        “Buy the press.”
        — Ane, ane.txt:2
        Needs: cheap (defeated), demand (in dispute), sound (defeated)
        Unanswered challenges: glut (to its premise demand), rust (to its premise
          sound)
        Held up by: item 1, item 2, item 3


      OPEN DISAGREEMENTS
      ------------------

      1. Unanswered challenge to sound
         Holds up: buy

         sound (claim): defeated
           “It works.”
           — Ane, ane.txt:6
           Objections: rust (standing)

         rust (objection): standing
           “It's rusty.”
           — Jon, jon.txt:4
           Against: sound

      2. Withdrawn premise: grant
         Holds up: buy

         grant (claim): withdrawn
           “We'll get a grant.”
           — Ane, ane.txt:4
           Needs: form (defeated)
           Objections: closed (standing)
           Withdrawn by Ane, ane2.txt:2: “Jon is right.”

      3. Deadlock: demand, glut
         Holds up: buy

         demand (claim): in dispute
           “It will sell.”
           — Ane, ane.txt:7
           Against: glut
           Objections: glut (in dispute)

         glut (objection): in dispute
           “The bars are full.”
           — Jon, jon.txt:5
           Against: demand
           Objections: demand (in dispute)


      OTHER STATEMENTS: DEFEATED
      --------------------------

      cheap (claim): defeated
        “We can afford it.”
        — Ane, ane.txt:3
        Needs: grant (withdrawn)

      form (claim): defeated
        “The form was sent.”
        — Ane, ane.txt:5
        Objections: late (standing)


      OTHER STATEMENTS: STANDING
      --------------------------

      closed (objection): standing
        “The fund is closed.”
        — Jon, jon.txt:2
        Against: grant

      late (objection): standing
        “It was sent late.”
        — Jon, jon.txt:3
        Against: form

      """,
  }
}

// Member `member` puts or withdraws objection `number`.
data Act { member: Int, number: Int }

fn draw_act(edit generator: random.Rng) -> Act {
  Act { member: generator.below(3), number: generator.below(2) }
}

test "a statement is withdrawn exactly when all who put it, and nobody else, withdraw it" (
  seed: u64,
) {
  var generator = random.new(seed)
  put = List.filled_by(1 + generator.below(5), _ => draw_act(edit generator))
  var papers: List<Paper> = [paper.read("p", "Author: Ane\n\{proposal buy: Buy.}")]
  for at, act in put {
    mark = "\{objection s{at} against buy: Words {act.number}.}"
    papers.push(paper.read("p{at}", "Author: Member {act.member}\n{mark}"))
  }

  // Each withdrawal names one of those marks. The rule is tried after each.
  var withdrawn = List<Act>(), named = List<Int>()
  for at in 0..6 {
    named.push(generator.below(put.size))
    member = if generator.below(4) == 0 { generator.below(3) } else { put[named[at]].member }
    withdrawn.push(Act { member, number: put[named[at]].number })
    papers.push(paper.read("w{at}", "Author: MEMBER {member}\n\{withdraw s{named[at]}: No.}"))

    expected = forbidden_lines(put, withdrawn, named)
    generator.shuffle(edit papers)
    expect mistakes_in(papers) == expected
    if not expected.is_empty() { continue }

    joined = join(papers)
    for n, statement in joined.statements {
      is_given_up = statement.marks.all(mark => {
        mark.name.trim_prefix("s").to_int() is some(own) and withdrawn.has(put[own])
      })

      expect (joined.verdicts[n] == :withdrawn) == is_given_up
    }
  }
}

fn forbidden_lines(put: [Act], withdrawn: [Act], named: [Int]) -> List<Text> {
  var lines = List<Text>()
  for at, act in withdrawn {
    subject = "w{at}:2: s{named[at]}"
    if not put.has(act) and put.find_where(each => each.number == act.number) is some(first) {
      lines.push(not_the_author(subject, "Member {put[first].member} at p{first}:2"))
    } else if put.find_where(each => each.number == act.number and not withdrawn.has(each))
        is some(other) {
      lines.push(not_alone(subject, "Member {put[other].member} at p{other}:2"))
    }
  }

  lines
}
