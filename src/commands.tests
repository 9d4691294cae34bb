// Helpers for every test that runs the real main, which they do on a simulated machine.
import server/scenarios { CommandResult, run_command }
import ./main

pub data File { name: Text, contents: Text }

// A paper with an "Author:" line, so `lines` begin at line 2. Ane's is ane.txt unless it's named.
pub fn signed(author: Str, lines: [Str], name: Str? = none) -> File {
  File {
    name: if name is some(given) { given } else { "{author.lower_ascii()}.txt" },
    contents: "Author: {author}\n{lines.join("\n")}\n",
  }
}

const examples = embed "../example/"

// Those that README.md runs as example/*.txt. The folders beside them have a later round, and a
// paper from another debate.
pub fn example_papers() -> List<File> {
  examples
    .filter(((name, _)) => not name.has('/'))
    .map(((name, contents)) => File { name, contents: contents.utf8_lossy() })
}

// For a test that has to do more on the machine than run a command to its end.
pub fn on_machine(files: [File], scene: fn()) {
  on_disk = files.map(file => (file.name[..], file.contents.bytes))
  scenarios.run(main.main, autostart: false, files: on_disk, scene)
}

// Runs with these arguments, or else on all the files. It also expects the same result with each
// round's papers in the opposite order.
pub fn run(files: [File], arguments: Str? = none) -> CommandResult {
  words = if arguments is some(given) { given.words().list() } else { files.map(x => x.name[..]) }
  var opposite = List<Str>(), round_start = 0
  for word in words {
    if word == "--new" {
      opposite.push(word)
      round_start = opposite.size
    } else {
      opposite.insert(round_start, word)
    }
  }

  var ran = CommandResult {}
  on_machine(files, () => {
    ran = run_command(words.join(" "))
    expect run_command(opposite.join(" ")) == ran
  })

  ran
}

pub fn refused(mistakes: Str, summary: Str = "no agenda, because of 1 mistake") -> CommandResult {
  CommandResult { exit_code: 1, stderr: "{mistakes}\nmargin: {summary}\n" }
}
