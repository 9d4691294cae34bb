// The command itself: its arguments, its files, its output and its exit codes.
import server/scenarios { CommandResult, run_command, start_command, write_file }
import ./commands { File, example_papers, on_machine, refused, run, signed }

fn two_papers() -> List<File> {
  ane = `I say {proposal buy needs cheap: we should buy the press}, as {claim cheap: it's cheap}.`
  jon = `{objection rust against cheap: It's rusty.}`
  [signed("Ane", [ane], "ane"), signed("Jon", [jon], "jon")]
}

test "an unanswered challenge is put on the agenda, in its author's words" with scenarios {
  expect run(two_papers(), each("ane jon", "jon ane", "jon ane jon")) == CommandResult {
    stdout: """
      AGENDA

      ane: Ane, 2 marks
      jon: Jon, 1 mark
      Statements: 1 standing, 2 defeated, 0 in dispute


      PROPOSALS
      ---------

      buy (proposal): defeated
        “we should buy the press”
        — Ane, ane:2
        Needs: cheap (defeated)
        Unanswered challenges: rust (to its premise cheap)
        Held up by: item 1


      OPEN DISAGREEMENTS
      ------------------

      1. Unanswered challenge to cheap
         Holds up: buy

         cheap (claim): defeated
           “it's cheap”
           — Ane, ane:2
           Objections: rust (standing)

         rust (objection): standing
           “It's rusty.”
           — Jon, jon:2
           Against: cheap

      """,
  }
}

const unusual = "\u{feff}Ohar \\\{bat\\}\u{2028}AUTHOR : Iñaki\r\n"
  + "\{Objection Rust against sound: There is rust all along the frame…}\r"
  + "\{rebuttal orders needs sound, mend-roof against glut: «Signed» or\u{ad}ders, 9:30.}"
  + "\n > \{claim sound: The press is in\r\n>> good working order.} \{withdraw old: Ados.}"
  + "\n\{claim old: Zaharra da.} \{withdraw old: Ados.}"

// A thorough run damages these files, and fails if that makes the program panic. It only tries so
// many copies for each test, and `run` would spread them over more files and commands.
test "papers that use every part of the format are read" with scenarios {
  on_machine([], () => {
    for file in example_papers() { write_file(file.name, file.contents) }
    write_file("inaki.txt", unusual)
    ran = run_command("ane.txt jon.txt miren.txt inaki.txt")
    expect ran.exit_code == 0 and ran.stdout.contains("buy-press (proposal): standing\n")
    expect ran.stdout.contains("Also put as rust by Jon Agirre, jon.txt:4\n")

    write_file("jon2.txt", "Author: JON AGIRRE\n\{Withdraw rent-press, glut: Ados.}")
    second = run_command("ane.txt jon.txt miren.txt --new inaki.txt jon2.txt")
    expect second.stdout.contains("rent-press (proposal): was defeated, now withdrawn\n")
  })
}

test "a mistake in a paper gives no agenda" with scenarios {
  expect run(two_papers(), "jon") == refused(`jon:2: rust refers to "cheap", which no paper marks`)
}

test "the mistakes that are found in reading are all listed, and counted" with scenarios {
  files = [
    signed("Ane", [`{proposal buy: Buy the press.`, `Author: Jon`]),
    signed("Jon", [
      `{objection rust: It's rusty.}`,
      `Author: Miren`,
      `{claim dear needs nothing: Too dear.}`,
    ]),
  ]

  mistakes = [
    `ane.txt:2: this mark isn't closed by a }. For a plain brace, write \{`,
    `jon.txt:2: rust has to say what it's against, as in "against NAME"`,
    `jon.txt:3: a paper has just one "Author:" line`,
  ]

  expect run(files) == refused(mistakes.join("\n"), "no agenda, because of 3 mistakes")
}

test "a paper that can't be read gives no agenda" with scenarios {
  expect run(two_papers(), "ane x")
    == CommandResult { exit_code: 2, stderr: "margin: \"x\": no such file or folder\n" }

  on_machine(two_papers(), () => {
    write_file("latin", concat(["Author: I", [0xf1], "aki"]))
    ran = run_command("ane latin")
    expect ran.exit_code == 2 and ran.stdout.is_empty() and ran.stderr.contains("UTF-8")
  })
}

test "a missing paper after --new gives no agenda" with scenarios {
  files = [signed("Ane", [`{proposal buy: Buy the press.}`])]

  expect run(files, "ane.txt --new jon.txt")
    == CommandResult { exit_code: 2, stderr: "margin: \"jon.txt\": no such file or folder\n" }
}

test "the command line needs a paper, and the help shows the marks" with scenarios {
  expect run(two_papers(), "").exit_code == 2
  expect run([], "--help").stdout.contains(`{objection rust against cheap:`)
}

test "the help shows a withdrawal, and a second round" with scenarios {
  ran = run(two_papers(), each("--help", "ane --new jon -h"))
  expect ran.exit_code == 0 and ran.stdout.contains(`{withdraw rust:`)
  expect ran.stdout.contains("margin round1/*.txt --new round2/*.txt\n")
  expect ran.stdout.contains("  --new  the papers after this are this round's\n")
}

test "the help shows a quotation, whose original it shows too" with scenarios {
  shown = run([], "--help").stdout.lines().filter(row => row.starts_with(">") or row.contains(`{`))
  expect shown.has("> \{objection rust against cheap: It has rust that")
  expect run([signed("Ane", shown)]).stdout.contains("ane.txt: Ane, 5 marks\n")
}

test "--new comes once, with a paper on each side" with scenarios {
  (arguments, complaint) = each(
    ("ane --new jon --new jon", "was given twice"),
    ("ane --new --new jon", "was given twice"),
    ("--new ane", "needs a paper on each side"),
    ("ane --new", "needs a paper on each side"),
    ("--new", "needs a paper on each side"),
  )
  expect run(two_papers(), arguments)
    == CommandResult { exit_code: 2, stderr: "margin: --new {complaint} (see --help)\n" }
}

test "a file on both sides of --new is an earlier one" with scenarios {
  expect run(two_papers(), "ane jon --new jon").stdout
    .contains("THIS ROUND\n------------------\nNone.\n")
}

test "a reader that goes away ends the command quietly" with scenarios {
  on_machine(two_papers(), () => {
    process = start_command("ane")
    process.close_output()
    expect process.wait_for_exit(1m) == 141
  })
}
