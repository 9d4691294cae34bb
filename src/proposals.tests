// Proposals that are repeated, or would become one.
import server/scenarios { CommandResult }
import ./commands { refused, run, signed }
import ./messages { merging }

test "two proposals with the same words, against the same statement, are refused" {
  expect outcome([
    `{claim save: Save.} {proposal press against save: Buy it.}`,
    `{proposal van against save: Buy it.} {objection driver against van: Nobody drives.}`,
  ]) == merging("p1:2: van", "press at p0:2")
}

const save = `{claim save: Keep our savings.}`
const press = `{proposal press against save: Buy it.}`

test "two proposals that would become one give no agenda" with scenarios {
  ran = run([
    signed("Ane", [save, press]),
    signed("Jon", [
      `{proposal van against save: Buy it.}`,
      `{objection old against van: The van is too old.}`,
    ]),
  ])
  expect ran == refused(merging("jon.txt:2: van", "press at ane.txt:3"))
}

test "a proposal may be repeated under its own name, or as another kind of mark" with scenarios {
  repeated = run([
    signed("Ane", [save, press, `{proposal van: Buy it.}`]),
    signed("Jon", [press, `{proposal truck: Buy it.}`]),
    signed("Miren", [`{objection agree against save: Buy it.}`]),
  ])
  expect repeated == CommandResult {
    stdout: """
      AGENDA

      ane.txt: Ane, 3 marks
      jon.txt: Jon, 2 marks
      miren.txt: Miren, 1 mark
      Statements: 3 standing, 1 defeated, 0 in dispute


      PROPOSALS
      ---------

      press (proposal): standing
        “Buy it.”
        — Ane, ane.txt:3
        Also put as agree by Miren, miren.txt:2
        Also put as press by Jon, jon.txt:2
        Against: save
        No unanswered challenge.

      truck (proposal): standing
        “Buy it.”
        — Jon, jon.txt:3
        No unanswered challenge.

      van (proposal): standing
        “Buy it.”
        — Ane, ane.txt:4
        No unanswered challenge.


      OPEN DISAGREEMENTS
      ------------------
      None.


      OTHER STATEMENTS: DEFEATED
      --------------------------

      save (claim): defeated
        “Keep our savings.”
        — Ane, ane.txt:2
        Objections: press (standing)

      """,
  }
}
