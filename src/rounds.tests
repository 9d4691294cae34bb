// Runs the real main on papers from more than one round, on a simulated machine.
import server/scenarios { CommandResult }
import ./commands { refused, run, signed }

test "a statement is withdrawn by any of its names, and each withdrawal is quoted once"
    with scenarios {
  files = [
    signed("Ane", [`{proposal buy: Buy the press.}`]),
    signed("Jon", [
      `{objection rust against buy: It's rusty.}`,
      `{withdraw worn, rust: It was only paint.}`,
    ]),
    signed("Miren", [
      `{objection worn against buy: It's rusty.}`,
      `{withdraw RUST: So it was.}`,
      `{withdraw worn: As I said.}`,
    ]),
  ]

  expect run(files, "miren.txt jon.txt ane.txt") == CommandResult {
    stdout: """
      AGENDA

      ane.txt: Ane, 1 mark
      jon.txt: Jon, 2 marks
      miren.txt: Miren, 3 marks
      Statements: 1 standing, 0 defeated, 0 in dispute, 1 withdrawn


      PROPOSALS
      ---------

      buy (proposal): standing
        “Buy the press.”
        — Ane, ane.txt:2
        Objections: rust (withdrawn)
        No unanswered challenge.


      OPEN DISAGREEMENTS
      ------------------
      None.


      OTHER STATEMENTS: WITHDRAWN
      ---------------------------

      rust (objection): withdrawn
        “It's rusty.”
        — Jon, jon.txt:2
        Also put as worn by Miren, miren.txt:2
        Against: buy
        Withdrawn by Jon, jon.txt:3: “It was only paint.”
        Withdrawn by Miren, miren.txt:3: “So it was.”
        Withdrawn by Miren, miren.txt:4: “As I said.”

      """,
  }
}

test "withdrawing another's statement gives no agenda" with scenarios {
  files = [
    signed("Ane", [`{proposal buy: Buy the press.}`, `{withdraw rust: Jon no longer minds.}`]),
    signed("Jon", [`{objection rust against buy: It's rusty.}`]),
  ]

  expect run(files)
    == refused("ane.txt:3: rust was put by Jon at jon.txt:2; only its author can withdraw it")
}

test "withdrawing a statement that another also put gives no agenda" with scenarios {
  files = [
    signed("Ane", [
      `{proposal buy: Buy the press.}`,
      `{objection mine against buy: It's rusty.}`,
      `{withdraw mine: It was only paint.}`,
    ]),
    signed("Jon", [`{objection rust against buy: It's rusty.}`]),
  ]

  expect run(files)
    == refused("ane.txt:4: mine was also put by Jon at jon.txt:2; all who put it must withdraw it")
}

test "a withdrawn premise is an item, between unanswered challenges and deadlocks" with scenarios {
  files = [
    signed("Ane", [
      `{proposal buy needs cheap, sound, demand: Buy the press.}`,
      `{claim cheap needs grant: We can afford it.}`,
      `{claim grant needs form: We'll get a grant.}`,
      `{claim form: The form was sent.}`,
      `{claim sound: It works.}`,
      `{claim demand against glut: It will sell.}`,
    ]),
    signed("Jon", [
      `{objection closed against grant: The fund is closed.}`,
      `{objection late against form: It was sent late.}`,
      `{objection rust against sound: It's rusty.}`,
      `{objection glut against demand: The bars are full.}`,
    ]),
    signed("Ane", [`{withdraw grant: Jon is right.}`], "ane2.txt"),
  ]

  expect run(files) == CommandResult {
    stdout: """
      AGENDA

      ane.txt: Ane, 6 marks
      ane2.txt: Ane, 1 mark
      jon.txt: Jon, 4 marks
      Statements: 3 standing, 4 defeated, 2 in dispute, 1 withdrawn


      PROPOSALS
      ---------

      buy (proposal): defeated
        “Buy the press.”
        — Ane, ane.txt:2
        Needs: cheap (defeated), demand (in dispute), sound (defeated)
        Unanswered challenges: glut (to its premise demand), rust (to its premise
          sound)
        Held up by: item 1, item 2, item 3


      OPEN DISAGREEMENTS
      ------------------

      1. Unanswered challenge to sound
         Holds up: buy

         sound (claim): defeated
           “It works.”
           — Ane, ane.txt:6
           Objections: rust (standing)

         rust (objection): standing
           “It's rusty.”
           — Jon, jon.txt:4
           Against: sound

      2. Withdrawn premise: grant
         Holds up: buy

         grant (claim): withdrawn
           “We'll get a grant.”
           — Ane, ane.txt:4
           Needs: form (defeated)
           Objections: closed (standing)
           Withdrawn by Ane, ane2.txt:2: “Jon is right.”

      3. Deadlock: demand, glut
         Holds up: buy

         demand (claim): in dispute
           “It will sell.”
           — Ane, ane.txt:7
           Against: glut
           Objections: glut (in dispute)

         glut (objection): in dispute
           “The bars are full.”
           — Jon, jon.txt:5
           Against: demand
           Objections: demand (in dispute)


      OTHER STATEMENTS: DEFEATED
      --------------------------

      cheap (claim): defeated
        “We can afford it.”
        — Ane, ane.txt:3
        Needs: grant (withdrawn)

      form (claim): defeated
        “The form was sent.”
        — Ane, ane.txt:5
        Objections: late (standing)


      OTHER STATEMENTS: STANDING
      --------------------------

      closed (objection): standing
        “The fund is closed.”
        — Jon, jon.txt:2
        Against: grant

      late (objection): standing
        “It was sent late.”
        — Jon, jon.txt:3
        Against: form

      """,
  }
}

test "a second round shows what changed" with scenarios {
  files = [
    signed("Ane", [
      `{proposal buy needs demand: Buy the press.}`,
      `{claim demand against glut: It will sell.}`,
    ]),
    signed("Jon", [
      `{objection glut against demand: The bars are full.}`,
      `{proposal rent needs free: Rent a press.}`,
      `{claim free: It's free in October.}`,
    ]),
    signed("Miren", [`{objection booked against free: It's booked.}`]),
    signed("Jon", [`{withdraw glut, rent: Ane has convinced me.}`], "jon2.txt"),
  ]

  expect run(files, "ane.txt jon.txt miren.txt --new jon2.txt") == CommandResult {
    stdout: """
      AGENDA

      ane.txt: Ane, 2 marks
      jon.txt: Jon, 3 marks
      jon2.txt: Jon, 1 mark
      miren.txt: Miren, 1 mark
      Statements: 3 standing, 1 defeated, 0 in dispute, 2 withdrawn


      CHANGES THIS ROUND
      ------------------
      buy (proposal): was in dispute, now standing
      rent (proposal): was defeated, now withdrawn
      demand (claim): was in dispute, now standing
      glut (objection): was in dispute, now withdrawn


      PROPOSALS
      ---------

      buy (proposal): standing
        “Buy the press.”
        — Ane, ane.txt:2
        Needs: demand (standing)
        No unanswered challenge.

      rent (proposal): withdrawn
        “Rent a press.”
        — Jon, jon.txt:3
        Needs: free (defeated)
        Withdrawn by Jon, jon2.txt:2: “Ane has convinced me.”


      OPEN DISAGREEMENTS
      ------------------
      None.


      OTHER STATEMENTS: DEFEATED
      --------------------------

      free (claim): defeated
        “It's free in October.”
        — Jon, jon.txt:4
        Objections: booked (standing)


      OTHER STATEMENTS: STANDING
      --------------------------

      booked (objection): standing
        “It's booked.”
        — Miren, miren.txt:2
        Against: free

      demand (claim): standing
        “It will sell.”
        — Ane, ane.txt:3
        Against: glut
        Objections: glut (withdrawn)


      OTHER STATEMENTS: WITHDRAWN
      ---------------------------

      glut (objection): withdrawn
        “The bars are full.”
        — Jon, jon.txt:2
        Against: demand
        Objections: demand (standing)
        Withdrawn by Jon, jon2.txt:2: “Ane has convinced me.”

      """,
  }
}

test "a renamed statement isn't new, and nor is a paper that's named on both sides" with scenarios {
  files = [
    signed("Ane", [
      `{proposal buy: Buy the press.}`,
      `{rebuttal paint against rust: That is old paint.}`,
    ]),
    signed("Jon", [`{objection rust against buy: It's rusty.}`]),
    signed("ANE", [`{withdraw paint: I looked again.}`], "ane2.txt"),
    signed("Miren", [
      `{objection again against buy: It's rusty.}`,
      `{proposal wait: Wait a year.}`,
      `{claim apples: The crop is small.}`,
    ]),
  ]

  expect run(files, "ane.txt jon.txt --new miren.txt ane2.txt ane.txt") == CommandResult {
    stdout: """
      AGENDA

      ane.txt: Ane, 2 marks
      ane2.txt: ANE, 1 mark
      jon.txt: Jon, 1 mark
      miren.txt: Miren, 3 marks
      Statements: 3 standing, 1 defeated, 0 in dispute, 1 withdrawn


      CHANGES THIS ROUND
      ------------------
      buy (proposal): was standing, now defeated
      wait (proposal): new, standing
      again (objection): was defeated, now standing
      apples (claim): new, standing
      paint (rebuttal): was standing, now withdrawn


      PROPOSALS
      ---------

      buy (proposal): defeated
        “Buy the press.”
        — Ane, ane.txt:2
        Objections: again (standing)
        Unanswered challenges: again
        Held up by: item 1

      wait (proposal): standing
        “Wait a year.”
        — Miren, miren.txt:3
        No unanswered challenge.


      OPEN DISAGREEMENTS
      ------------------

      1. Unanswered challenge to buy
         Holds up: buy

         buy (proposal): defeated
           “Buy the press.”
           — Ane, ane.txt:2
           Objections: again (standing)

         again (objection): standing
           “It's rusty.”
           — Miren, miren.txt:2
           Also put as rust by Jon, jon.txt:2
           Against: buy
           Objections: paint (withdrawn)


      OTHER STATEMENTS: STANDING
      --------------------------

      apples (claim): standing
        “The crop is small.”
        — Miren, miren.txt:4


      OTHER STATEMENTS: WITHDRAWN
      ---------------------------

      paint (rebuttal): withdrawn
        “That is old paint.”
        — Ane, ane.txt:3
        Against: rust
        Withdrawn by ANE, ane2.txt:2: “I looked again.”

      """,
  }
}

test "a round may change nothing, and a withdrawn proposal may be a premise" with scenarios {
  files = [
    signed("Ane", [
      `{proposal buy needs lend: Buy the press.}`,
      `{proposal lend: Take a loan.}`,
      `{withdraw lend: The bank said no.}`,
    ]),
    signed("Jon", [`I have nothing to add.`]),
  ]

  expect run(files, "ane.txt --new jon.txt") == CommandResult {
    stdout: """
      AGENDA

      ane.txt: Ane, 3 marks
      jon.txt: Jon, 0 marks
      Statements: 0 standing, 1 defeated, 0 in dispute, 1 withdrawn


      CHANGES THIS ROUND
      ------------------
      None.


      PROPOSALS
      ---------

      buy (proposal): defeated
        “Buy the press.”
        — Ane, ane.txt:2
        Needs: lend (withdrawn)
        No unanswered challenge.
        Held up by: item 1

      lend (proposal): withdrawn
        “Take a loan.”
        — Ane, ane.txt:3
        Withdrawn by Ane, ane.txt:4: “The bank said no.”


      OPEN DISAGREEMENTS
      ------------------

      1. Withdrawn premise: lend
         Holds up: buy

         lend (proposal): withdrawn
           “Take a loan.”
           — Ane, ane.txt:3
           Withdrawn by Ane, ane.txt:4: “The bank said no.”

      """,
  }
}

test "the earlier papers need an agenda of their own, once all the papers have one" with scenarios {
  files = [
    signed("Ane", [
      `{proposal buy: Buy the press.}`,
      `{rebuttal paint against rust: That is old paint.}`,
    ]),
    signed("Jon", [`{objection rust against buy: It's rusty.}`]),
  ]

  unknown = `ane.txt:3: paint refers to "rust", which no paper marks`
  expect run(files, "ane.txt --new jon.txt")
    == refused(unknown, "the earlier papers have no agenda of their own")
  expect run(files, "ane.txt --new ane.txt") == refused(unknown)
}
