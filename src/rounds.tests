// Runs the real main on papers from more than one round, on a simulated machine.
import server/scenarios { CommandResult, run_command }
import ./main

fn run_with(files: [(Str, Str)], arguments: Str) -> CommandResult {
  var ran = CommandResult {}
  scenarios.run(main.main, autostart: false, files: files.map(x => (x.0, x.1.bytes)), () => {
    ran = run_command(arguments)
  })

  ran
}

test "a statement is withdrawn by any of its names, and each withdrawal is quoted once"
    with scenarios {
  files = [
    (
      "ane.txt",
      `
        Author: Ane
        {proposal buy: Buy the press.}
        `,
    ),
    (
      "jon.txt",
      `
        Author: Jon
        {objection rust against buy: It's rusty.}
        {withdraw worn, rust: It was only paint.}
        `,
    ),
    (
      "miren.txt",
      `
        Author: Miren
        {objection worn against buy: It's rusty.}
        {withdraw RUST: So it was.}
        {withdraw worn: As I said.}
        `,
    ),
  ]

  expect run_with(files, "miren.txt jon.txt ane.txt") == CommandResult {
    stdout: """
      AGENDA

      ane.txt: Ane, 1 mark
      jon.txt: Jon, 2 marks
      miren.txt: Miren, 3 marks
      Statements: 1 standing, 0 defeated, 0 in dispute, 1 withdrawn


      PROPOSALS
      ---------

      buy (proposal): standing
        “Buy the press.”
        — Ane, ane.txt:2
        Objections: rust (withdrawn)
        No unanswered challenge.


      OPEN DISAGREEMENTS
      ------------------
      None.


      OTHER STATEMENTS: WITHDRAWN
      ---------------------------

      rust (objection): withdrawn
        “It's rusty.”
        — Jon, jon.txt:2
        Also put as worn by Miren, miren.txt:2
        Against: buy
        Withdrawn by Jon, jon.txt:3: “It was only paint.”
        Withdrawn by Miren, miren.txt:3: “So it was.”
        Withdrawn by Miren, miren.txt:4: “As I said.”

      """,
  }
}
