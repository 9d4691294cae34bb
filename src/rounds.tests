// Runs the real main on papers from more than one round, on a simulated machine.
import server/scenarios { CommandResult, run_command }
import ./main

fn signed(file: Str, author: Str, lines: [Str]) -> (Text, Text) {
  (file, "Author: {author}\n{lines.join("\n")}\n")
}

fn run_with(files: [(Text, Text)], arguments: Str) -> CommandResult {
  var ran = CommandResult {}
  scenarios.run(main.main, autostart: false, files: files.map(x => (x.0[..], x.1.bytes)), () => {
    ran = run_command(arguments)
  })

  ran
}

test "a statement is withdrawn by any of its names, and each withdrawal is quoted once"
    with scenarios {
  files = [
    signed("ane.txt", "Ane", [`{proposal buy: Buy the press.}`]),
    signed("jon.txt", "Jon", [
      `{objection rust against buy: It's rusty.}`,
      `{withdraw worn, rust: It was only paint.}`,
    ]),
    signed("miren.txt", "Miren", [
      `{objection worn against buy: It's rusty.}`,
      `{withdraw RUST: So it was.}`,
      `{withdraw worn: As I said.}`,
    ]),
  ]

  expect run_with(files, "miren.txt jon.txt ane.txt") == CommandResult {
    stdout: """
      AGENDA

      ane.txt: Ane, 1 mark
      jon.txt: Jon, 2 marks
      miren.txt: Miren, 3 marks
      Statements: 1 standing, 0 defeated, 0 in dispute, 1 withdrawn


      PROPOSALS
      ---------

      buy (proposal): standing
        “Buy the press.”
        — Ane, ane.txt:2
        Objections: rust (withdrawn)
        No unanswered challenge.


      OPEN DISAGREEMENTS
      ------------------
      None.


      OTHER STATEMENTS: WITHDRAWN
      ---------------------------

      rust (objection): withdrawn
        “It's rusty.”
        — Jon, jon.txt:2
        Also put as worn by Miren, miren.txt:2
        Against: buy
        Withdrawn by Jon, jon.txt:3: “It was only paint.”
        Withdrawn by Miren, miren.txt:3: “So it was.”
        Withdrawn by Miren, miren.txt:4: “As I said.”

      """,
  }
}

fn refused(lines: [Str]) -> CommandResult {
  CommandResult { exit_code: 1, stderr: lines.join("\n") + "\n" }
}

test "withdrawing another's statement gives no agenda" with scenarios {
  files = [
    signed("ane.txt", "Ane", [
      `{proposal buy: Buy the press.}`,
      `{withdraw rust: Jon no longer minds.}`,
    ]),
    signed("jon.txt", "Jon", [`{objection rust against buy: It's rusty.}`]),
  ]

  expect run_with(files, "ane.txt jon.txt") == refused([
    "ane.txt:3: rust was put by Jon at jon.txt:2; only its author can withdraw it",
    "margin: no agenda, because of 1 mistake",
  ])
}

test "withdrawing a statement that another also put gives no agenda" with scenarios {
  files = [
    signed("ane.txt", "Ane", [
      `{proposal buy: Buy the press.}`,
      `{objection mine against buy: It's rusty.}`,
      `{withdraw mine: It was only paint.}`,
    ]),
    signed("jon.txt", "Jon", [`{objection rust against buy: It's rusty.}`]),
  ]

  expect run_with(files, "ane.txt jon.txt") == refused([
    "ane.txt:4: mine was also put by Jon at jon.txt:2; all who put it must withdraw it",
    "margin: no agenda, because of 1 mistake",
  ])
}
